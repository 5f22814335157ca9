.picker { display: grid; grid-template-columns: minmax(0, 1fr); gap: .25rem 1rem; }
.title { display: grid; justify-items: start; align-content: start; padding-top: .4rem; overflow-wrap: anywhere; }
.option { display: inline-flex; align-items: center; gap: .4rem; }
form input { width: 14rem; }

@media (min-width: 40rem) {
  .picker { grid-template-columns: 6rem minmax(0, 1fr); }
  form { margin-inline-start: 7rem; }
}
