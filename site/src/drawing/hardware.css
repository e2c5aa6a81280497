.ruler rect { fill: var(--rail); }
.ruler path { stroke: var(--faint-ink); }
.ruler text { fill: var(--faint-ink); font-size: 11px; }
.spot { fill: var(--spot); }

.post { stroke: var(--metal); stroke-width: 3; stroke-linecap: round; }
.plate { stroke: var(--metal); }
.limiting .plate { stroke: var(--limit); }
.screen { fill: light-dark(#8d97a5, #eef1f6); }

.glass {
  fill: color-mix(in srgb, var(--glass) 24%, transparent);
  stroke: var(--glass);
  stroke-width: 1.3;
}

.carrier path { fill: var(--tint, var(--metal)); }
.carrier text { fill: var(--stage); font-size: 13px; font-weight: 700; }
