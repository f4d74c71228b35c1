nav { display: grid; gap: 1.25rem; align-content: start; }

h2 {
  display: flex;
  gap: 0.5rem;
  align-items: center;
  margin: 0 0 0.5rem;
  font-size: 1.05rem;
}

.ready h2 { color: var(--primary-text); }
.with-blinds h2 { color: var(--warning); }
.ruled-out h2 { color: var(--muted-foreground); }

ul { display: grid; gap: 0.5rem; margin: 0; padding: 0; list-style: none; }
strong { font: 600 1.1rem var(--font-heading); }
.advice { margin: 0; }
.summary { display: block; font-size: 0.875rem; line-height: 1.35; }
