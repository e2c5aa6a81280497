.wax { fill: light-dark(#d9bf8f, #f6ead2); }
.wick { fill: #9a8a78; }
.flame { fill: #ffa62b; }
.core { fill: #fff6d6; }
.trunk { fill: #b98a5a; }
.leaves { fill: #62cf8b; }

:global(.unreached) path {
  fill-opacity: 0.16;
  stroke: var(--tint);
  stroke-dasharray: 4 3;
  vector-effect: non-scaling-stroke;
}
