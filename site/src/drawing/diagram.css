svg {
  display: block;
  width: 100%;
  max-width: none;
  text-anchor: middle;
  font-variant-numeric: tabular-nums;
  outline: none;
  user-select: none;
}

.axis { stroke: var(--faint-ink); stroke-dasharray: 10 4 2 4; opacity: 0.45; }

@media screen {
  svg { min-width: 820px; }
}
