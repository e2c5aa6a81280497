section.panel { flex-direction: row; align-items: start; gap: 1rem; }
svg { flex: none; width: min(50%, 11.5rem); border-radius: 0.5rem; background: #0d1424; print-color-adjust: exact; }
div { display: grid; justify-items: start; gap: 0.45rem; }
p { color: var(--muted-foreground); font-size: 0.9rem; }

.grid { stroke: #fff; stroke-width: 0.3; opacity: 0.14; }
.glow, .wash { fill: #ffe3b0; }
.wash { opacity: 0.35; }
