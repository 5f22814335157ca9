.input { gap: 0; font-family: var(--font-mono, monospace); }
input { min-width: 0; padding-inline-start: 0; font-family: inherit; font-weight: 600; }
p { margin: 0; }
