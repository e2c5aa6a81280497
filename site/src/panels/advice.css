.row { --gap: 0.35rem; min-height: 2rem; }

button {
  padding-inline: 0.5rem;
  background: color-mix(in srgb, var(--spot) 14%, transparent);
  color: var(--spot);
}

button[aria-pressed="true"] { background: var(--spot); color: var(--card); }
