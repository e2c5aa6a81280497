header { display: flex; flex-wrap: wrap; align-items: center; gap: 0.4rem 1.25rem; }
h1 { margin: 0; font-size: 1.6rem; }
p { flex: 1 1 18rem; margin: 0; line-height: 1.3; }
strong { color: var(--foreground); }
.row { --gap: 0.2rem; }

/* A long entry wraps on a phone, where the indent shows which lines belong to it. */
.entry { padding: 0.3rem 0 0.3rem 1em; text-indent: -1em; white-space: normal; }
