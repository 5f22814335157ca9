@import "stet/look";

/* The page itself is ink on paper. The only hues on it are the stylesheet's own. */
@palette { color: #2a5bd7; gray: neutral; buttons: ink }

:root {
  --font-heading: "Iowan Old Style", "Palatino Linotype", Georgia, "Liberation Serif", serif;
  --swatch-edge: inset 0 0 0 1px rgb(128 128 128 / .35);
}

.top-bar {
  display: flex;
  flex-wrap: wrap;
  align-items: center;
  gap: .5rem 1rem;
  min-height: 3.6rem;
  padding: .6rem 1.25rem;
  border-bottom: 1px solid var(--border);
}

.wordmark { display: flex; align-items: center; gap: .5rem; font: 700 1.25rem var(--font-heading); }
.tools { --gap: .25rem; margin-inline-start: auto; }

/* What a tab shows. */
.pane { display: grid; grid-template-columns: minmax(0, 1fr); gap: 1rem; }
