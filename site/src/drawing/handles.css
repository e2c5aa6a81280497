.handle { outline: none; cursor: ew-resize; }
.pull-up, .pull-down { cursor: ns-resize; }

.target { fill: var(--ink); fill-opacity: 0; transition: fill-opacity 120ms; }
.letter-target { fill: transparent; }
.column { cursor: grab; }
.held .column { cursor: grabbing; }
.selected .column { fill-opacity: 0.07; }
.handle:is(.aimed, .held) .target { fill-opacity: 0.13; }
.handle:focus-visible .target { stroke: var(--ink); stroke-width: 1.5; }

.knob, .focus, text {
  stroke: var(--stage);
  stroke-width: 3.5;
  stroke-linejoin: round;
  paint-order: stroke;
}

.knob { fill: var(--ink); }
.focus, .symbol { fill: var(--tint); }

text { font-size: 13px; font-weight: 600; pointer-events: none; }
.reading { display: none; fill: var(--ink); }
.handle:is(.aimed, :focus-visible, .held) .reading { display: inline; }

@media print {
  .target, .knob { display: none; }
}
