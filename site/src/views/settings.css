aside { display: grid; gap: 1.5rem; padding: 1.1rem; border-radius: .75rem; background: var(--muted); }
.setting { display: grid; gap: .45rem; }
label, strong { font-weight: 600; }
small { color: var(--muted-foreground); }
output { font: 700 1.3rem var(--font-heading); font-variant-numeric: lining-nums tabular-nums; }
input[type=range] { width: 100%; }
.segmented button { flex: 1; }

@media (min-width: 56rem) {
  aside { position: sticky; top: 1rem; grid-area: 1 / 1 / 3; max-height: calc(100dvh - 2rem); overflow-y: auto; }
}
