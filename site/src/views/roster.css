.roster {
  display: grid;
  gap: 0.4rem;
  max-height: var(--height);
  margin: 0;
  padding: 0;
  overflow: auto;
  list-style: none;
}

li { margin: 0; }

small { display: block; color: var(--muted-foreground); font-weight: 400; }

@media (max-width: 62rem) {
  .roster { grid-auto-flow: column; grid-auto-columns: 5.6rem; font-size: 0.85em; }
}
