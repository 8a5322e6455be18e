.figures { display: flex; justify-content: space-between; gap: 0.5rem; margin: 0; }
dt { color: var(--muted-foreground); font-size: 0.85em; }
dd { margin: 0; font-weight: 600; }
.memory { padding: 0.5rem 0.7rem; border-radius: 0.6rem; background: var(--paper); font-size: 0.9em; }
.memory.sore { background: #fce3d9; color: #84290f; }
