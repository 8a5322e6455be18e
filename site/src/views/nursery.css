.nursery {
  display: grid;
  grid-template-columns: repeat(auto-fit, minmax(min(19rem, 100%), 1fr));
  gap: 1rem;
}

.shortcut { margin: 0 0 0.6rem; }
header { display: flex; align-items: center; justify-content: space-between; gap: 0.5rem; }
h3 { font-size: 1em; }

.candidates { display: grid; grid-template-columns: repeat(auto-fill, minmax(6.5rem, 1fr)); gap: 0.3rem; }
.shares { display: grid; grid-template-columns: 1fr auto; gap: 0.1rem 0.8rem; margin: 0; }
.shares :is(dt, dd) { margin: 0; color: inherit; font: inherit; font-variant-numeric: tabular-nums; }
#odds ul { margin: 0.2rem 0 0; }
#odds li { margin: 0; }
.traits { text-align: center; text-wrap: balance; }
.pair { height: auto; padding-block: 0.35rem; white-space: normal; }

.daydreams {
  display: grid;
  grid-template-columns: 1fr 1fr;
  padding: 0.5rem;
  border-radius: 0.9rem;
  background: #e7f1e6;
}
