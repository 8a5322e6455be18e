.patience {
  --tone: #3f9b6d;
  display: grid;
  grid-template-columns: minmax(0, 1fr) auto;
  align-items: center;
  gap: 0.25rem 1rem;
  padding: 0.6rem 1rem;
  border-bottom: 1px solid var(--line);
}

[data-mood="settled"] { --tone: #9aa832; }
[data-mood="fidgeting"] { --tone: #e29422; }
[data-mood="chattering"] { --tone: #d5432f; }

/* It's as tall for one mood as for another, so the animal doesn't jump during a stroke. */
p { display: flex; justify-content: space-between; gap: 0 1rem; margin: 0; white-space: nowrap; }

@media (max-width: 30rem) {
  p { flex-direction: column; }
}

span { color: var(--muted-foreground); font-variant-numeric: tabular-nums; }
button { grid-area: 1 / 2 / 3; }
.track { height: 0.55rem; overflow: hidden; border-radius: 1rem; background: var(--line); }
.track div { height: 100%; border-radius: inherit; background: var(--tone); transition: width 0.15s, background 0.4s; }
