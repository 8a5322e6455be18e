.toolbar {
  display: flex;
  flex-wrap: wrap;
  align-items: center;
  gap: 0.6rem 1.2rem;
  padding: 0.6rem 1rem;
  border-top: 1px solid var(--line);
}

.tools { display: flex; gap: 0.4rem; }

.tools button {
  position: relative;
  display: grid;
  place-items: center;
  gap: 0.15rem;
  width: 4.2rem;
  padding: 0.55rem 0 0.4rem;
  border-radius: 0.8rem;
  background: var(--paper);
  font-weight: 600;
}

.tools button:hover { background: var(--line); }
.tools button[aria-pressed="true"] { background: var(--primary); color: #fff; }
.tools :global(svg) { width: 1.5rem; height: 1.5rem; }
.comb { fill: none; stroke: currentColor; stroke-width: 2; stroke-linecap: round; }

.wary {
  position: absolute;
  top: -0.4rem;
  right: -0.2rem;
  padding: 0 0.35rem;
  border-radius: 1rem;
  background: #b8341f;
  color: #fff;
  font-size: 0.7rem;
}

/* It's as tall for one tool as for another, so the animal doesn't jump when the tool changes. */
.settings { display: grid; flex: 1 1 16rem; align-content: center; gap: 0.6rem; height: 4.7rem; }
.settings p { margin: 0; color: var(--muted-foreground); line-height: 1.3; }
.setting { display: flex; align-items: center; gap: 0.6rem; font-weight: 600; }
.setting input[type="range"] { width: 10rem; }

.ribbon-red { background: #de3048; }
.ribbon-yellow { background: #facc28; }
.ribbon-teal { background: #1eb0c4; }
.ribbon-violet { background: #965cd6; }

@media (max-width: 40rem) {
  .tools { flex: 1 0 100%; }
  .tools button { flex: 1; }
}
