ul {
  display: grid;
  grid-template-columns: repeat(auto-fill, minmax(14rem, 1fr));
  gap: 1rem;
  margin: 0;
  padding: 0;
}

.group {
  display: flex;
  flex-direction: column;
  padding: .5rem;
  border: 1px solid var(--border);
  border-radius: .75rem;
  background: var(--card);
}

.face { width: 100%; height: 4rem; }
.originals { display: flex; gap: 1px; margin-top: 3px; overflow: hidden; }
.sliver { flex: 1; height: .9rem; border-radius: 2px; }

p { margin: 0; }

.about {
  display: flex;
  flex: 1;
  flex-direction: column;
  gap: .4rem;
  padding: .6rem .25rem .25rem;
  font-size: .85rem;
}
.review { margin-top: auto; }
