.wall {
  display: grid;
  grid-template-columns: repeat(auto-fill, minmax(min(13rem, 45%), 1fr));
  gap: 1rem;
  margin: 0;
  padding: 0;
  list-style: none;
}

li { margin: 0; rotate: -0.8deg; }
li:nth-child(even) { rotate: 0.9deg; }

.photo {
  display: block;
  width: 100%;
  height: 100%;
  padding: 0.5rem;
  border-radius: 0.2rem;
  background: #fff;
  box-shadow: 0 0.15rem 0.6rem #3b2a1433;
  text-align: center;
}

strong { display: block; margin-top: 0.4rem; font: 600 1.1rem var(--font-heading); }
small { color: var(--muted-foreground); }
