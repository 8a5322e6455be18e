.map { display: block; width: 100%; max-width: 24rem; margin: 0 auto; aspect-ratio: 320 / 230; }

.legend {
  display: flex;
  justify-content: center;
  gap: 0.8rem;
  margin: 0;
  padding: 0;
  color: var(--muted-foreground);
  font-size: 0.85em;
  list-style: none;
}

li { display: flex; align-items: center; gap: 0.3rem; margin: 0; }
span { width: 0.7rem; height: 0.7rem; border-radius: 50%; }
.whorl { background: #24736b; }
