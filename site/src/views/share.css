.share { margin-inline-start: auto; }

.message {
  margin-block: 1rem;
  padding: 1rem;
  border-radius: var(--radius);
  background: var(--paper);
  color: var(--foreground);
  white-space: pre-wrap;
}

footer { display: flex; gap: 0.5rem; justify-content: end; }

@media print {
  .share { display: none; }
}
