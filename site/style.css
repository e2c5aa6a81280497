@import "stet/look";

@palette { color: #2563c9; gray: cool }

:root {
  --font-heading: "Iowan Old Style", "Palatino Linotype", Palatino, Georgia, serif;

  /* The bench is in a darkened room on screen, and in ink on paper. */
  --stage: light-dark(#fff, #0d1424);
  --rail: light-dark(#e6eaf0, #1f2a41);
  --metal: light-dark(#56637a, #8290ab);
  --ink: light-dark(#16203a, #eef2fa);
  --faint-ink: light-dark(#56637a, #a3b0c9);
  --glass: light-dark(#2877b8, #9fd8ff);
  --spot: light-dark(#16703a, #6be38f);
  --limit: light-dark(#c62f4d, #ff7089);
}

.tint-1 { --tint: light-dark(#0b7f68, #5fe3c0); }
.tint-2 { --tint: light-dark(#7345d1, #c5a8ff); }
.tint-3 { --tint: light-dark(#647a00, #cde86a); }
.tint-4 { --tint: light-dark(#b3309a, #ff9de6); }
.tint-5 { --tint: light-dark(#2a5fd0, #8fb8ff); }
.tint-6 { --tint: light-dark(#a85420, #ffc09a); }
.tinted { color: var(--tint, inherit); }

main {
  display: grid;
  grid-template-columns: minmax(0, 1fr);
  gap: 0.75rem;
  max-width: 96rem;
  margin-inline: auto;
  padding: 0.75rem clamp(0.5rem, 2vw, 1.5rem) 2rem;
}

.stage {
  overflow: hidden;
  border: 1px solid var(--rail);
  border-radius: 0.9rem;
  background: var(--stage);
  color: var(--ink);
}

.toolbar {
  display: flex;
  flex-wrap: wrap;
  align-items: center;
  justify-content: space-between;
  gap: 0.5rem 1.5rem;
  padding: 0.5rem 0.9rem;
  border-bottom: 1px solid var(--rail);
}

.scroller { overflow-x: auto; }
.swipe-hint { margin: 0.3rem 0.9rem 0.5rem; color: var(--faint-ink); font-size: 0.8rem; }

@media (min-width: 850px) {
  .swipe-hint { display: none; }
}

.panels { display: flex; flex-wrap: wrap; gap: 0.75rem; }
.panels > * { flex: 1 1 19rem; }

.panel {
  display: flex;
  flex-direction: column;
  gap: 0.55rem;
  min-width: 0;
  padding: 0.85rem 1rem;
  border: 1px solid var(--border);
  border-radius: 0.9rem;
  background: var(--card);
}

.panel > header {
  display: flex;
  flex-wrap: wrap;
  align-items: center;
  justify-content: space-between;
  gap: 0.5rem;
}

.panel h2 { margin: 0; font-size: 1.15rem; }
.panel tr { --row-background: var(--card); }
.panel th { background: var(--card); }
.panel p { margin: 0; }
.note { color: var(--muted-foreground); font-size: 0.85rem; }

@media screen {
  .stage { color-scheme: dark; }
}

@page { size: landscape; margin: 12mm; }

@media print {
  :root { font-size: 12px; }
  main { padding: 0; }
  .screen-only { display: none !important; }
  .panel { break-inside: avoid; }
}
