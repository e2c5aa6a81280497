div {
  display: grid;
  grid-template-columns: auto 1fr;
  gap: 0.15rem 0.55rem;
  align-content: start;
  flex: 1;
}

span { display: flex; align-items: center; height: 1.5rem; font-size: 1.15rem; }
p { grid-column: 2; color: var(--muted-foreground); font-size: 0.9rem; }

.image-icon { color: light-dark(#c76f00, #ffb547); }
.limit-icon { color: var(--limit); }
