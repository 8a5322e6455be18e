.enlargement { width: min(56rem, 94vw, (100dvh - 8rem) * 900 / 640); max-width: none; }
.row { margin-top: 0.9rem; }
h2 { font: 600 1.4rem / 1.2 var(--font-heading); }
hgroup { margin-inline-end: 0.8rem; }
p { margin: 0; }
.haircut { height: auto; padding-block: 0.35rem; white-space: normal; overflow-wrap: anywhere; }
.hiding { margin-top: 0.5rem; }

@media (max-width: 40rem) {
  hgroup, .haircut { flex: 1 0 100%; margin: 0; }
}
