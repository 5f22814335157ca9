.inspector { width: min(52rem, 100vw - 1.5rem); max-width: none; }
h2 { margin: 0; }
