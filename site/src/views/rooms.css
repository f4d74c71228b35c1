nav { display: grid; gap: 1.25rem; align-content: start; outline: none; }

h2 {
  display: flex;
  gap: 0.5rem;
  align-items: center;
  margin: 0 0 0.5rem;
  font-size: 1.05rem;
}

.ready h2 { color: var(--primary-text); }
.with-blinds h2 { color: var(--warning); }
.ruled-out h2 { color: var(--muted-foreground); }

ul { display: grid; gap: 0.5rem; margin: 0; padding: 0; list-style: none; }
strong { font: 600 1.1rem var(--font-heading); }
.advice { margin: 0; }
.summary { display: block; font-size: 0.875rem; line-height: 1.35; }

.room {
  display: grid;
  grid-template-columns: auto minmax(0, 1fr);
  gap: 0.75rem;
  align-items: center;
  width: 100%;
  padding: 0.4rem 0.75rem 0.4rem 0.4rem;
  border: 1px solid var(--border);
  border-radius: 0.8rem;
  background: var(--card);
  text-align: start;
  white-space: normal;
}

.room:hover { border-color: var(--input); }
.room[aria-current="true"] { border-color: var(--primary-text); box-shadow: 0 0 0 1px var(--primary-text); }

.thumbnail { --labels: none; width: 7rem; height: 6rem; }
.ruled-out .thumbnail { width: 3.75rem; height: 3.25rem; opacity: 0.6; }
.ruled-out .room:not([aria-current="true"]) { background: transparent; }
.ruled-out .summary { color: var(--muted-foreground); }

/* The look takes the open card out of forced colors, so here it needs both of the theme's own. */
@media (forced-colors: active) {
  .room[aria-current="true"] { border-color: Highlight; background: Highlight; box-shadow: none; color: HighlightText; }
  .ruled-out .summary { color: inherit; }
}
