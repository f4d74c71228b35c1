fieldset {
  display: grid;
  gap: 0.6rem 0.75rem;
  align-content: space-between;
  min-width: 0;
  margin: 0;
  padding: 0;
  border: 0;
}

legend {
  margin-bottom: 0.5rem;
  padding: 0;
  font: 600 1.05rem var(--font-heading);
}

.meeting { grid-template-columns: repeat(auto-fit, minmax(8.25rem, 1fr)); }
.needs { grid-template-columns: 1fr 1fr; column-gap: 1.25rem; }
.ticks { display: flex; flex-wrap: wrap; grid-column: 1 / -1; gap: 0.6rem 1.5rem; align-items: center; }
.ticks small { color: var(--warning); }

/* It stays in the page while it's empty, so that a screen reader hears it fill. */
.ticks small:empty { position: absolute; }

label { font-weight: 400; }
label b { color: var(--primary-text); font-variant-numeric: tabular-nums; }
select, input[type="date"], input[type="range"] { width: 100%; min-width: 0; }
input[type="range"] { height: 1.25rem; margin: 0; }
.tick { align-self: end; }
small { font-size: 0.78rem; line-height: 1.1; }

@media (min-width: 76rem) {
  .meeting { grid-template-columns: repeat(5, 1fr); }
}
