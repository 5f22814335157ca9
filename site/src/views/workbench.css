main {
  display: grid;
  grid-template-columns: minmax(0, 1fr);
  align-items: start;
  gap: 1.25rem 2rem;
  max-width: 96rem;
  margin-inline: auto;
  padding: 1.25rem 1.25rem 4rem;
}

@media (min-width: 56rem) {
  main { grid-template: auto 1fr / 16rem minmax(0, 1fr); }
}

.verdict { margin: .2rem 0 .9rem; color: var(--muted-foreground); }
h1 { margin: 0; font-size: clamp(1.8rem, 4vw, 2.5rem); font-variant-numeric: lining-nums; }

main :global([role=tablist]) { flex-wrap: wrap; row-gap: 0; }
