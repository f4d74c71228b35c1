@import "stet/look";

@palette { color: #0b6e75; gray: warm }

:root {
  --radius: 0.6rem;
  --font-heading: "Iowan Old Style", "Palatino Linotype", Palatino, Charter, Georgia, serif;
  --paper: light-dark(#f6f2ea, #171615);

  /* The drawings' colors. */
  --floor: light-dark(#fbf8f1, #232220);
  --masonry: light-dark(#3b3a40, #a5a2a0);
  --wood: light-dark(#ead9bd, #4a4032);
  --wood-edge: light-dark(#cdb48b, #6b5c45);
  --empty: light-dark(#b9b3a8, #69655f);
  --glass: light-dark(#b5d8ee, #5b89a8);
  --sun: #ffbe1a;
  --blind: light-dark(#9a6a22, #b98a42);
  --screen: light-dark(#2f7fd6, #6cb0f5);
  --captions: light-dark(#1f9d63, #5fd39b);
  --viewer: light-dark(#0b6e75, #5fd0d0);
  --interpreter: light-dark(#8a3ab9, #d3a0f2);
  --speaker: light-dark(#434a5e, #c7cddd);
  --listener: light-dark(#d3cdc1, #55524d);
  --spare: light-dark(#a8326e, #f29ac6);
}

[data-role="viewer"] { --role: var(--viewer); }
[data-role="interpreter"] { --role: var(--interpreter); }
[data-role="speaker"] { --role: var(--speaker); }
[data-role="listener"] { --role: var(--listener); }
[data-role="spare"] { --role: var(--spare); }

body { background: var(--paper); }
h1, h2, h3 { font-family: var(--font-heading); }
h3 { margin: 0 0 0.5rem; font-size: 1.05rem; }

.page {
  display: grid;
  grid-template-columns: minmax(0, 1fr);
  gap: 1.25rem;
  max-width: 84rem;
  margin-inline: auto;
  padding: 1.25rem clamp(0.75rem, 2.5vw, 2rem) 2rem;
}

.masthead { display: flex; flex-wrap: wrap; gap: 0.25rem 1.25rem; align-items: baseline; }
.masthead h1 { margin: 0; font-size: 1.75rem; }
.masthead svg { margin-right: 0.5rem; color: var(--primary-text); }
.masthead p { margin: 0; color: var(--muted-foreground); }

.questions {
  display: grid;
  grid-template-columns: minmax(0, 1fr) 23rem;
  gap: 1rem 2.5rem;
  padding: 1rem 1.25rem;
  border: 1px solid var(--border);
  border-radius: 1rem;
  background: var(--card);
}

.results {
  display: grid;
  grid-template-columns: 19.5rem minmax(0, 1fr);
  gap: 1.5rem;
  align-items: start;
}

.colophon { color: var(--muted-foreground); font-size: 0.85rem; }

@media (max-width: 56rem) {
  .questions, .results { grid-template-columns: minmax(0, 1fr); }
}

/* A printout is just the open room, to hand over or to leave on its table. */
@media print {
  body { background: none; }
  .masthead, .questions, .results nav, .zoomable button { display: none; }
  .results { display: block; }

  /* The whole room is printed, though she may have zoomed in, which sets these inline. */
  .zoomable-picture { scale: none !important; translate: none !important; transition: none !important; }
}
