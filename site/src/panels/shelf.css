.row { --gap: 0.35rem; }

button, select {
  height: 2rem;
  min-height: 0;
  border-color: transparent;
  background-color: var(--rail);
  font-size: 0.85rem;
}

button:enabled:hover, select:hover { border-color: var(--metal); }
select { width: auto; padding-block: 0; }
