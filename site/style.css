@import "stet/look";

/* The page itself is mostly ink on paper, and says nothing by hue alone. */
@palette { color: #2a5bd7; gray: neutral; buttons: ink }

:root {
  --font-heading: "Iowan Old Style", "Palatino Linotype", Georgia, "Liberation Serif", serif;
  --swatch-edge: inset 0 0 0 1px rgb(128 128 128 / .35);
}

.top-bar {
  display: flex;
  flex-wrap: wrap;
  align-items: center;
  gap: .5rem 1rem;
  min-height: 3.6rem;
  padding: .6rem 1.25rem;
  border-bottom: 1px solid var(--border);
}

.wordmark { display: flex; align-items: center; gap: .5rem; font: 700 1.25rem var(--font-heading); }
.tools { --gap: .25rem; margin-inline-start: auto; }

/* What a tab shows. */
.pane { display: grid; grid-template-columns: minmax(0, 1fr); gap: 1rem; }
.pane > p { margin: 0; }
.pane > hgroup:not(:first-child) { margin-top: 1rem; }

.swatch {
  display: inline-grid;
  flex: none;
  width: 1.25rem;
  height: 1.25rem;
  border-radius: .35rem;
  background: repeating-conic-gradient(#fff 0 25%, #ccc 0 50%) 0 0 / 12px 12px;
  vertical-align: middle;
  forced-color-adjust: none;
  print-color-adjust: exact;
}

.swatch > span { border-radius: inherit; box-shadow: var(--swatch-edge); }
.hex { font-family: var(--font-mono, monospace); font-size: .92em; }

/* A sentence behind an icon. A flag stands out by lightness alone. */
.note { display: flex; gap: .4rem; overflow-wrap: anywhere; }
.note > svg { flex: none; margin-top: .2em; }

.flag {
  width: fit-content;
  padding: .1rem .5rem;
  border-radius: .35rem;
  color: var(--background);
  background: var(--foreground);
  font-weight: 600;
}

.rows { margin: 0; padding: 0; list-style: none; }
.rows > li + li { border-top: 1px solid var(--border); }
