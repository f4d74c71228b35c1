figure { margin: 0; }
figcaption { margin-top: 0.35rem; color: var(--muted-foreground); font-size: 0.85rem; text-align: center; }

/* This is a picture of a lit room, so it keeps its colors in dark mode. */
.panorama { display: block; width: 100%; border-radius: var(--radius); color-scheme: light; }

.ceiling { fill: #f4f1ea; }
.ground { fill: #b9b4ab; }
.wall { fill: #e6e0d3; stroke: #d2cabb; }
.wall.side { fill: #ddd6c7; }
.table { fill: #dfc196; stroke: #b99662; stroke-width: 1.5; stroke-linejoin: round; }
.pillar { fill: #77747c; stroke: #5c5960; }

.window { fill: #c9e2f1; stroke: #fff; stroke-width: 2; }
.window[data-light="bright"] { fill: #fffbe0; stroke: #ffe9a0; filter: drop-shadow(0 0 14px #ffd23f); }
.window[data-light="shaded"] { fill: #cfae7c; stroke: #a9854f; stroke-width: 1; }

.screen { fill: #23252c; stroke: #23252c; stroke-width: 2; stroke-linejoin: round; }
.screen.on { fill: #fff; }
.chart { fill: #2f7fd6; }
.caption { fill: #7ff0b8; }

.angle path { fill: none; stroke: #0b6e75; stroke-width: 1.25; stroke-dasharray: 5 5; }
.angle rect { fill: #0b6e75; }
.angle text { fill: #fff; font-size: 12.5px; font-weight: 700; text-anchor: middle; }

/* On a phone, it runs to the edges of the card. */
@media screen and (max-width: 40rem) {
  figure { margin-inline: calc(-1 * var(--card-padding)); }
  .panorama { border-radius: 0; }
}
