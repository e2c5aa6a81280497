section.panel { flex-direction: row; align-items: start; gap: 1rem; }
div { display: grid; justify-items: start; gap: 0.45rem; }
p { color: var(--muted-foreground); font-size: 0.9rem; }

svg, .blank {
  flex: none;
  width: min(50%, 11.5rem);
  aspect-ratio: 1;
  border-radius: 0.5rem;
  print-color-adjust: exact;
}

svg { background: #0d1424; }
.blank { border: 2px dashed var(--border); }
.blank.lit { border: none; background: #7a705f; }

.grid { stroke: #fff; opacity: 0.1; }
.glow { fill: #ffe3b0; }
