.pane { outline: none; }

.look-alike {
  display: grid;
  grid-template-columns: repeat(auto-fit, minmax(14rem, 1fr));
  align-items: center;
  gap: .5rem 1rem;
  padding-block: .75rem;
}

.named { display: flex; align-items: center; gap: .75rem; }
.patch { width: 2.75rem; height: 2.75rem; }
