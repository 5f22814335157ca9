.specimen {
  display: inline-block;
  margin-inline-start: .6rem;
  padding: .2rem .9rem;
  border-radius: .35rem;
  box-shadow: var(--swatch-edge);
  font: 600 1.15rem var(--font-heading);
  forced-color-adjust: none;
  print-color-adjust: exact;
}

.unmeasured { margin: 0; overflow-wrap: anywhere; }
