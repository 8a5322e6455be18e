.roster {
  display: grid;
  gap: 0.4rem;
  max-height: var(--height);
  margin: 0;
  padding: 0;
  overflow: auto;
  list-style: none;
}

li { margin: 0; }

button {
  position: relative;
  display: block;
  width: 100%;
  padding: 0.2rem 0.3rem 0.4rem;
  border: 2px solid transparent;
  border-radius: 0.9rem;
  font-weight: 600;
  text-align: center;
  overflow-wrap: anywhere;
  outline-offset: -2px;
}

button:hover { background: var(--card-paper); }
button[aria-pressed="true"] { border-color: var(--primary); background: var(--card-paper); }
small { display: block; color: var(--muted-foreground); font-weight: 400; }

@media (max-width: 62rem) {
  .roster { grid-auto-flow: column; grid-auto-columns: 5.6rem; font-size: 0.85em; }
}
