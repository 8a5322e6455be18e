.enlargement { width: min(56rem, 94vw, (100dvh - 8rem) * 900 / 640); max-width: none; }
.row { margin-top: 0.9rem; }
h2 { font: 600 1.4rem / 1.2 var(--font-heading); }
p { margin: 0; }

@media (max-width: 40rem) {
  hgroup { flex: 1 0 100%; }
}
