.middle { display: grid; gap: 1rem; min-width: 0; }

.sitting {
  overflow: hidden;
  border: 1px solid var(--line);
  border-radius: 1.1rem;
  background: #2a2024;
}

/* The picture leaves room on a short screen for the controls under it. */
.viewfinder { position: relative; max-width: max(24rem, (100dvh - 12rem) * 900 / 640); margin: 0 auto; }
.empty { margin: 0; padding: 6rem 1rem; border: 0; background: var(--card-paper); }

@media (prefers-reduced-motion: no-preference) {
  .flash { animation: flash 0.5s ease-out; }
}

@keyframes flash {
  from { filter: brightness(3) saturate(0.3); }
}

.controls {
  display: flex;
  flex-wrap: wrap;
  align-items: center;
  gap: 0.7rem 1.2rem;
  padding: 0.8rem 1rem;
  background: var(--card-paper);
}

.controls label { display: flex; flex: 1 1 7rem; align-items: center; gap: 0.5rem; }
.controls input { min-width: 0; }
.controls .primary { min-width: 9.5rem; }

.styles { display: grid; gap: 0.55rem; margin: 0; padding: 0; list-style: none; }
.styles li { display: flex; gap: 0.55rem; margin: 0; line-height: 1.25; }
.styles span { flex: none; color: #a8987c; }
.styles small { display: block; color: var(--muted-foreground); }
.styles .collected :is(span, strong) { color: var(--primary); }

/* On a phone these would cover the sitter, and the sliders do the same job. */
@media (max-width: 40rem) {
  .viewfinder :global(.poses) { display: none; }
}
