path { stroke: var(--faint-ink); stroke-dasharray: 1 3; stroke-linecap: round; }
.title { fill: var(--tint, var(--ink)); font-size: 13px; font-weight: 600; }
.detail { fill: var(--faint-ink); font-size: 12px; }
.limit { fill: var(--limit); font-size: 12px; }
