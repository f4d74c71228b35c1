article {
  display: grid;
  grid-template-columns: minmax(0, 1fr);
  gap: 1rem;
  padding: 1.25rem;
  border: 1px solid var(--border);
  border-radius: 1rem;
  outline: none;
  background: var(--card);
}

header { display: flex; flex-wrap: wrap; gap: 0 1rem; align-items: baseline; }
h2 { font-size: 1.9rem; }
h2, p { margin: 0; }

.layout { display: grid; grid-template-columns: minmax(0, 1fr) 19rem; gap: 1.25rem; align-items: start; }
.large { max-height: 28rem; }
.notes { display: grid; gap: 1.25rem; }

@media (max-width: 72rem) {
  .layout { grid-template-columns: minmax(0, 1fr); }
}
