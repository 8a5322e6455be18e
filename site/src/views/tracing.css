.whorls { display: flex; flex-wrap: wrap; gap: 0.4rem; }
.whorls [aria-pressed="true"] { background: var(--primary); color: #fff; }

h3 { font-size: 1.1em; }
ol { margin: 0; padding: 0; list-style: none; }
li { display: grid; grid-template-columns: 11rem minmax(0, 1fr); align-items: center; gap: 0.8rem; margin: 0; }
li button { justify-self: start; }
