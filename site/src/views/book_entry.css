header { justify-content: space-between; }

/* On a phone the entry is below the list, and taking the focus should bring more than its name. */
h2 { scroll-margin: 1.5rem 0 60dvh; }

.halves { display: grid; grid-template-columns: repeat(auto-fit, minmax(min(18rem, 100%), 1fr)); gap: 1rem 2rem; }
section { display: grid; grid-template-columns: minmax(0, 1fr); align-content: start; gap: 0.6rem; }
h3 { font-size: 1.1em; }

#pups { display: flex; flex-wrap: wrap; gap: 0.5rem 1.2rem; margin: 0; padding: 0; list-style: none; }
li { margin: 0; }
