article {
  --card-padding: clamp(0.75rem, 2.5vw, 1.25rem);

  display: grid;
  grid-template-columns: minmax(0, 1fr);
  gap: 1rem;
  padding: var(--card-padding);
  border: 1px solid var(--border);
  border-radius: 1rem;
  outline: none;
  background: var(--card);
}

header { display: flex; flex-wrap: wrap; gap: 0.5rem 1rem; align-items: center; }
header p { font-size: 0.875rem; line-height: 1.35; }
h2 { font-size: 1.9rem; }
h2, p { margin: 0; }
header .no-day { margin-inline-start: auto; color: var(--warning); font-size: 1rem; font-weight: 600; }

.banner {
  display: flex;
  flex-wrap: wrap;
  gap: 0.4rem 0.6rem;
  align-items: center;
  min-height: 2.9rem;
  padding: 0.4rem 0.5rem 0.4rem 0.9rem;
  border-radius: var(--radius);
  background: var(--secondary);
  font-size: 1.05rem;
  font-weight: 600;
}

.banner[data-tone="clear"] { background: var(--selected); color: var(--primary-text); }
.banner[data-tone="blinds"] { background: var(--warning-soft); color: var(--warning); }
.banner[data-tone="flawed"] { background: var(--destructive-soft); color: var(--destructive); }
.verdict { flex: 1 1 14rem; }

.chair { fill: transparent; stroke-width: 3; outline: none; cursor: pointer; }
.chair.clear { stroke: var(--viewer); }
.chair:hover { fill: var(--viewer); fill-opacity: 0.18; }
.chair:focus-visible { stroke: var(--foreground); stroke-width: 6; }
.hint { color: var(--muted-foreground); font-size: 0.85rem; text-align: center; }

.layout { display: grid; grid-template-columns: minmax(0, 1fr) 19rem; gap: 1.25rem; align-items: start; }
/* The padding keeps the room clear of the zoom buttons. */
.large { max-height: 29.75rem; padding-bottom: 2rem; }
.notes { display: grid; grid-template-columns: repeat(auto-fit, minmax(16rem, 1fr)); gap: 1.25rem; }
.layout.unused { display: block; }

@media screen and (max-width: 72rem) {
  .layout { grid-template-columns: minmax(0, 1fr); }
}

/* The list is out of sight only when it's above the room. */
.back { justify-self: start; }

@media (width > 56rem) {
  .back { display: none; }
}

@media print {
  article { padding: 0; border: 0; }
  .layout { grid-template-columns: 3fr 2fr; }
  .notes { grid-template-columns: 1fr; }
  .back, .chair, .hint, .banner button { display: none; }
}
