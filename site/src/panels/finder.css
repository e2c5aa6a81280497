section { outline: none; }

form { display: flex; flex-flow: row wrap; align-items: end; gap: 0.5rem; max-width: none; }
label { flex: 1 1 8rem; min-width: 0; }
.keep { flex: 1 1 auto; padding-block: 0.375rem; }
form button { align-self: end; }

ol { display: grid; gap: 0.3rem; margin: 0; padding: 0; list-style: none; }
li { margin: 0; }

li button {
  justify-content: start;
  width: 100%;
  height: auto;
  padding-block: 0.4rem;
  font-weight: 400;
  text-align: start;
  white-space: normal;
}

li button[aria-pressed="true"] { background: var(--spot); color: var(--card); }
