@import "stet/look";

@palette { color: #24736b; gray: warm }

:root {
  --radius: 0.75rem;
  --font-heading: "Iowan Old Style", "Palatino Linotype", Palatino, Georgia, "Liberation Serif", serif;
  --paper: #fbf4e8;
  --card-paper: #fffcf6;
  --line: #e8dac3;
  --ginger: #b9531a;
}

html, body, .app { background: var(--paper); }

.app :is(h1, h2, h3) { margin: 0; }
.app [role="alertdialog"] h2 { margin-bottom: 0.75rem; }

/* A name may be one word of 20 letters. */
.app :is(h2, h3, p, strong, .pair) { overflow-wrap: anywhere; }
.app button.link { text-align: start; white-space: normal; overflow-wrap: anywhere; }

.app { max-width: 92rem; margin: 0 auto; padding: 0 1.25rem 1.25rem; }

.masthead { display: flex; flex-wrap: wrap; align-items: center; gap: 0.5rem 2rem; padding: 0.8rem 0; }
.masthead h1 { font-size: 1.55rem; font-weight: 600; }
.masthead [role="tablist"] { margin: 0; border: 0; font-size: 1.05em; }
.masthead em { color: var(--ginger); }

/* The salon and the studio both have the herd, an animal and a card, side by side. */
.workspace {
  --height: max(32rem, 100dvh - 5.6rem);
  display: grid;
  grid-template-columns: 8.5rem minmax(0, 1fr) 19rem;
  align-items: start;
  gap: 1rem;
}

.bench {
  position: relative;
  display: grid;
  grid-template-rows: auto minmax(0, 1fr) auto;
  grid-template-columns: minmax(0, 1fr);
  height: var(--height);
  overflow: hidden;
  border: 1px solid var(--line);
  border-radius: 1.1rem;
  background: var(--card-paper);
}

.sidebar { display: grid; align-content: start; gap: 0.75rem; max-height: var(--height); overflow: auto; }

.panel {
  display: grid;
  align-content: start;
  gap: 0.8rem;
  padding: 1rem;
  border: 1px solid var(--line);
  border-radius: 1.1rem;
  background: var(--card-paper);
}

.panel h2 { font: 600 1.5rem / 1.2 var(--font-heading); }
.panel p { margin: 0; }

/* This floats, so that the table doesn't move under a stroke when it comes or goes. */
.unsaved {
  position: fixed;
  bottom: 0;
  left: 0;
  margin: 0;
  padding: 0.15rem 0.75rem;
  border-top-right-radius: 0.6rem;
  background: #b8341f;
  color: #fff;
  font-size: 0.85em;
  pointer-events: none;
}

.poses { position: absolute; top: 0.75rem; right: 0.75rem; }
/* A picture of an animal that can be chosen. */
.tile {
  display: block;
  width: 100%;
  padding: 0.2rem 0.3rem 0.4rem;
  border: 2px solid transparent;
  border-radius: 0.9rem;
  font-weight: 600;
  text-align: center;
  overflow-wrap: anywhere;
  outline-offset: -2px;
}

.tile:hover { background: var(--card-paper); }
.tile[aria-pressed="true"] { border-color: var(--primary); background: var(--card-paper); }

.swatch { width: 1.6rem; height: 1.6rem; min-height: 0; padding: 0; border-radius: 50%; }
.swatch[aria-pressed="true"] { box-shadow: 0 0 0 2px var(--card-paper), 0 0 0 4px var(--foreground); }
.likeness { display: block; width: 100%; aspect-ratio: 900 / 640; }

@media (max-width: 62rem) {
  .app { padding: 0 0.75rem 1rem; }
  .workspace { --height: auto; grid-template-columns: minmax(0, 1fr); }
  .sidebar { max-height: none; }
}

.hairstyle {
  position: absolute;
  top: 0.75rem;
  left: 1rem;
  max-width: calc(100% - 19rem);
  margin: 0;
  color: var(--ginger);
  font: italic 600 1.5rem / 1.2 var(--font-heading);
  pointer-events: none;
}

@media (max-width: 40rem) {
  .masthead { gap: 0.3rem 0.5rem; padding: 0.6rem 0; }
  .masthead h1 { flex: 1 0 100%; font-size: 1.3rem; }
  .masthead .row { --gap: 0.2rem; }
  .masthead [role="tablist"] { gap: 0.7rem; font-size: 1em; }
  .masthead .primary svg { display: none; }
  .hairstyle { top: 0.5rem; left: 0.75rem; max-width: calc(100% - 1.5rem); font-size: 1.15rem; }
  .poses { top: auto; right: 50%; bottom: 0.4rem; translate: 50%; }
}
