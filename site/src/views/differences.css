.lines { display: grid; justify-items: start; gap: .35rem; padding-block: .2rem; text-align: start; }
.places { overflow-wrap: anywhere; }
.side { display: flex; gap: .5rem; }
.fate { display: block; overflow-wrap: anywhere; }
.result { overflow-wrap: normal; }
.warning-text { max-width: 14rem; font-size: .85rem; }
label { font-size: .85rem; white-space: nowrap; }

@media (min-width: 48rem) {
  .side { min-width: 12rem; }
}
