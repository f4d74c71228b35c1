[data-looks="0"] { --skin: #f0c8a4; --hair: #6b4226; }
[data-looks="1"] { --skin: #a9714b; --hair: #1f1a17; }
[data-looks="2"] { --skin: #dcab7f; --hair: #2c2420; }
[data-looks="3"] { --skin: #f6d7c0; --hair: #b8742f; }
[data-looks="4"] { --skin: #8d5a3b; --hair: #8d8984; }

.skin { fill: var(--skin); }
.hair { fill: var(--hair); }
.shirt { fill: var(--role); stroke: #0003; stroke-width: 0.6; }
.features { fill: none; stroke: #24170f; stroke-width: 1.5; stroke-linecap: round; }
.arms { stroke: color-mix(in srgb, var(--role), black 25%); stroke-width: 7; stroke-linecap: round; }
.chair { fill: #a5794d; }
.trousers { fill: #6d7486; }
.shoes { fill: #33333a; }

text { fill: #fff; font-size: 17px; font-weight: 700; text-anchor: middle; }
[data-role="listener"] text { fill: #333; }

[data-aspect="silhouette"] :is(.skin, .hair, .shirt) { fill: #1c1a20; }
[data-aspect="silhouette"] .arms { stroke: #1c1a20; }
[data-aspect="silhouette"] text { fill: #ffb4ab; }
