.original { display: flex; flex-wrap: wrap; gap: .75rem 1rem; padding-block: .9rem; }
.before-after { display: flex; }
.half { width: 2.25rem; height: 3.5rem; }
.half:first-child { border-radius: .5rem 0 0 .5rem; }
.half:last-child { margin-inline-start: -1px; border-radius: 0 .5rem .5rem 0; }
.story { display: grid; flex: 1 1 12rem; gap: .25rem; align-content: start; overflow-wrap: anywhere; }
.uses { margin: 0; padding: 0; font-size: .8rem; list-style: none; }
.uses li, p { margin: 0; }
.holds { display: grid; gap: .3rem; align-content: start; font-size: .85rem; }
