.inspector { width: min(52rem, 100vw - 1.5rem); max-width: none; }
h2 { margin: 0; }
ul { max-height: calc(100dvh - 11rem); padding-inline-end: .5rem; overflow-y: auto; }
