section { outline: none; }

.picker { display: flex; flex-wrap: wrap; gap: 0.25rem; }

.picker button {
  width: 1.9rem;
  height: 1.9rem;
  min-height: 0;
  padding: 0;
  color: var(--tint, var(--foreground));
  font-weight: 700;
}

.picker [aria-pressed="true"] { background: var(--tint, var(--foreground)); color: var(--card); }

/* Each has room for "-100.0" in a touch screen's larger type, beside its unit. */
.fields {
  display: grid;
  grid-template-columns: repeat(auto-fit, minmax(8rem, 1fr));
  gap: 0.5rem;
}

.actions { --gap: 0.25rem; margin-top: auto; }
