section { padding-top: 1rem; border-top: 1px solid var(--border); }
header { display: flex; flex-wrap: wrap; gap: 0.25rem 1rem; align-items: center; min-height: 2rem; margin-bottom: 0.5rem; }
header h3 { margin: 0; }
ol, ul { margin: 0; padding: 0; list-style: none; }

.slots { display: grid; grid-template-columns: repeat(20, minmax(0, 1fr)); gap: 3px; }

.slots button {
  display: grid;
  gap: 0.15rem;
  justify-items: center;
  width: 100%;
  padding: 0.45rem 0 0.35rem;
  border-radius: 0.35rem;
  font-size: 0.75rem;
  font-variant-numeric: tabular-nums;
}

.slots button:hover { box-shadow: inset 0 0 0 1px currentColor; }
.slots button[aria-current="true"] { box-shadow: inset 0 0 0 2px currentColor; font-weight: 700; }

[data-standing="ready"] { background: var(--selected); color: var(--primary-text); }
[data-standing="with_blinds"] { background: var(--warning-soft); color: var(--warning); }
[data-standing="unsuitable"] { background: var(--destructive-soft); color: var(--destructive); }
[data-standing="booked"] { background: var(--secondary); color: var(--muted-foreground); }

.key { display: flex; flex-wrap: wrap; gap: 0.3rem 1.25rem; margin-top: 0.6rem; color: var(--muted-foreground); font-size: 0.85rem; }
.key li { display: flex; gap: 0.4rem; align-items: center; }
.key span { display: flex; padding: 0.2rem; border-radius: 0.3rem; }

@media (max-width: 76rem) {
  .slots { grid-template-columns: repeat(10, minmax(0, 1fr)); }
}

@media (max-width: 30rem) {
  .slots { grid-template-columns: repeat(5, minmax(0, 1fr)); }
}

@media print {
  section { display: none; }
}
