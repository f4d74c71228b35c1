.sketch { --label-size: 21px; display: block; width: 100%; }

.wedge { fill: var(--viewer); fill-opacity: 0.1; stroke: var(--viewer); stroke-opacity: 0.5; stroke-width: 2; stroke-dasharray: 8 8; }

.sightline { stroke: var(--speaker); stroke-width: 2; stroke-opacity: 0.55; stroke-linejoin: round; }
.sightline[data-to="interpreter"] { stroke: var(--interpreter); stroke-width: 4; stroke-opacity: 0.9; }
.sightline[data-to="presentation"] { fill: var(--screen); fill-opacity: 0.2; stroke: none; }
.sightline[data-to="captions"] { fill: var(--captions); fill-opacity: 0.16; stroke: none; }
.sightline.spoiled { fill: var(--destructive); fill-opacity: 0.1; stroke: var(--destructive); stroke-opacity: 1; stroke-width: 3; stroke-dasharray: 3 9; stroke-linecap: round; }
.wedge.spoiled { fill: var(--destructive); fill-opacity: 0.05; stroke: var(--destructive); }

.back { fill: none; stroke: var(--empty); stroke-width: 5; stroke-linecap: round; }
.seat circle { fill: var(--role); transition: fill 0.2s; }
.seat text { fill: var(--floor); font-size: 22px; font-weight: 700; text-anchor: middle; }
.seat[data-role="listener"] text { fill: var(--foreground); }
.seat[data-role="empty"] circle { fill: transparent; stroke: var(--empty); stroke-width: 2; }
.seat[data-role="empty"] text { fill: var(--muted-foreground); font-weight: 400; }
.seat[data-role="spare"] circle { fill: transparent; stroke: var(--role); stroke-width: 3; stroke-dasharray: 8 4.5; }
.seat[data-role="spare"] text { fill: var(--role); }

.tag {
  fill: var(--role);
  stroke: var(--floor);
  stroke-width: 6;
  stroke-linejoin: round;
  paint-order: stroke;
  font-size: var(--label-size);
  font-weight: 700;
}

.unseen circle { fill: var(--destructive); fill-opacity: 0.15; stroke: var(--destructive); stroke-width: 5; stroke-dasharray: 9 6; }
.unseen .tag { fill: var(--destructive); }

text { display: var(--labels); dominant-baseline: central; user-select: none; }
