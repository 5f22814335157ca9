main {
  display: grid;
  gap: 1.75rem;
  grid-template-columns: minmax(0, 1fr);
  max-width: 58rem;
  margin-inline: auto;
  padding: 2.5rem 1.25rem;
}

h1 { font-size: clamp(1.9rem, 4vw, 2.5rem); line-height: 1.1; }
hgroup p { margin-top: .6rem; font-size: 1.1rem; }

.entry {
  --code-min-height: 11rem;
  --code-max-height: 42vh;
  display: grid;
  grid-template-columns: minmax(0, 1fr);
  gap: .9rem;
}

ul {
  display: grid;
  grid-template-columns: repeat(auto-fit, minmax(14rem, 1fr));
  gap: 1.5rem;
  margin: 0;
  padding: 1.5rem 0 0;
  border-top: 1px solid var(--border);
  list-style: none;
}

li { display: grid; gap: .25rem; align-content: start; color: var(--muted-foreground); }
li strong, li :global(svg) { color: var(--foreground); }
