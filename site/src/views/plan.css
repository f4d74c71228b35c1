.floor { fill: var(--floor); }
.walls { fill: none; stroke: var(--masonry); stroke-width: 10; }
.pillar { fill: var(--masonry); }
.table { fill: var(--wood); stroke: var(--wood-edge); stroke-width: 2; }
.shadow { fill: #141232; opacity: 0.16; filter: blur(6px); }
.sunlight rect { fill: var(--sun); opacity: 0.11; }

.fitting rect { fill: var(--glass); stroke: var(--floor); stroke-width: 2; }
.fitting[data-kind="bright"] rect { fill: var(--sun); }
.fitting[data-kind="shaded"] rect { fill: var(--blind); }
.fitting[data-kind="screen"] rect { fill: var(--screen); }
.fitting[data-kind="captions"] rect { fill: var(--captions); }
.fitting[data-kind="off"] rect { fill: var(--empty); }

text {
  display: var(--labels);
  fill: var(--muted-foreground);
  font-size: var(--label-size);
  text-anchor: middle;
  dominant-baseline: central;
}

.fitting:is([data-kind="bright"], [data-kind="shaded"]) text { fill: var(--warning); font-weight: 600; }
