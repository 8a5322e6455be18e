.patience {
  --tone: #3f9b6d;
  display: grid;
  grid-template-columns: minmax(0, 1fr) auto;
  align-items: center;
  gap: 0.25rem 1rem;
  padding: 0.6rem 1rem;
  border-bottom: 1px solid var(--line);
}

[data-mood="settled"] { --tone: #9aa832; }
[data-mood="fidgeting"] { --tone: #e29422; }
[data-mood="chattering"] { --tone: #d5432f; }

p { display: flex; flex-wrap: wrap; justify-content: space-between; gap: 0 1rem; margin: 0; }
span { color: var(--muted-foreground); font-variant-numeric: tabular-nums; }
button { grid-area: 1 / 2 / 3; }
.track { height: 0.55rem; overflow: hidden; border-radius: 1rem; background: var(--line); }
.track div { height: 100%; border-radius: inherit; background: var(--tone); transition: width 0.15s, background 0.4s; }
