.stack { --gap: 0.7rem; }
h2 { font: 600 1.5rem / 1.2 var(--font-heading); }
p { margin: 0; }
.stack :global(dl) { margin: 0; }
