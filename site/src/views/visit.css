.wish {
  display: grid;
  gap: 0.15rem;
  padding: 0.8rem 1rem;
  border: 1px solid #ecd08f;
  border-radius: 1.1rem;
  background: #fdf0c9;
}

.wish.met { border-color: #9ccfb4; background: #e0f3e6; }
.wish h3 { font: 600 1.25rem / 1.25 var(--font-heading); }
.wish p { margin: 0; line-height: 1.35; }
.wish p :global(svg) { display: inline; margin-right: 0.3rem; vertical-align: -0.15em; }
.wish small { color: #66562f; }
.later { margin-top: 0.25rem; }

#wish-in-brief { display: none; margin: 0 0 0.4rem; color: #66562f; }

@media (max-width: 62rem) {
  #wish-in-brief { display: block; }
}

.signatures { display: flex; align-items: center; gap: 0.4rem; color: var(--muted-foreground); }

.report { display: grid; justify-items: center; gap: 0.7rem; text-align: center; }
.report h2 { font: italic 600 1.45rem / 1.25 var(--font-heading); text-wrap: balance; }
.report p { margin: 0; text-wrap: balance; }
.star { width: min(17rem, 100%); }

.births {
  display: grid;
  grid-template-columns: repeat(3, 1fr);
  width: 100%;
  margin: 0;
  padding: 0;
  font-weight: 600;
  list-style: none;
}

.births li { margin: 0; }

@media (max-width: 40rem) {
  .signatures { position: absolute; top: 0.85rem; right: 0.75rem; font-size: 0.85em; }
  .signatures :global(svg) { display: none; }
}
