ul, dl { display: grid; gap: 0.5rem; margin: 0; padding: 0; list-style: none; }
li { display: grid; grid-template-columns: auto 1fr; gap: 0.6rem; line-height: 1.35; }
li :global(svg) { margin-top: 0.1rem; }
.assurances :global(svg) { color: var(--success); }
.problems :global(svg) { color: var(--destructive); }

.allocations { grid-template-columns: auto 1fr; gap: 0.3rem 0.9rem; }
.allocations div { display: contents; }
dt { color: var(--foreground); font-size: inherit; font-weight: 600; white-space: nowrap; }
dd { margin: 0; }

/* The list is also the sketch's key. */
dt::before {
  content: "";
  display: inline-block;
  width: 0.85em;
  height: 0.85em;
  margin-right: 0.6rem;
  border: 1.5px solid var(--role, var(--empty));
  border-radius: 50%;
  background: var(--role, transparent);
  vertical-align: -0.05em;
  print-color-adjust: exact;
}

[data-role="spare"] dt::before { border-style: dashed; background: none; }
