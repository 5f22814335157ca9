.braid { overflow: hidden; border: 1px solid var(--border); border-radius: .75rem; background: var(--muted); }
svg { display: block; width: 100%; height: 7.5rem; }
.ends { display: flex; height: 3rem; }

.knot {
  container-type: inline-size;
  display: grid;
  flex-basis: 0;
  place-items: center;
  color: #000;
  font-size: .7rem;
  font-weight: 600;
  forced-color-adjust: none;
}

.on-dark { color: #fff; }

@container (max-width: 2.6rem) {
  span { writing-mode: vertical-rl; line-height: 1; }
}

@container (max-width: .7rem) {
  span { display: none; }
}
