.picker { display: grid; grid-template-columns: minmax(0, 1fr); gap: .25rem 1rem; }
.title { display: grid; justify-items: start; align-content: start; padding-top: .4rem; overflow-wrap: anywhere; }
.option { display: inline-flex; align-items: center; gap: .4rem; }
.ambiguous { display: flex; flex-wrap: wrap; align-items: start; gap: .5rem 1rem; padding-block: .6rem; }
.ambiguous > div { flex: 1 1 14rem; overflow-wrap: anywhere; }
.ambiguous p { margin: .2rem 0 0; }
form input { width: 14rem; }

@media (min-width: 40rem) {
  .picker { grid-template-columns: 6rem minmax(0, 1fr); }
  form { margin-inline-start: 7rem; }
}
