.input { gap: 0; font-family: var(--font-mono, monospace); }
input { min-width: 0; padding-inline-start: 0; font-family: inherit; font-weight: 600; }
p { margin: 0; }
p, button { overflow-wrap: anywhere; }

.offer {
  display: grid;
  grid-template-columns: minmax(0, 1fr);
  gap: .4rem;
  padding: .5rem;
  border-radius: .5rem;
  background: var(--muted);
}

.offer button { height: auto; white-space: normal; }
