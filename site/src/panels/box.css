section { outline: none; }
.row { --gap: 0.25rem; flex-wrap: nowrap; justify-content: end; }
