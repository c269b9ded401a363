.selected-stretch {
  display: grid;
  gap: 0.3rem;
  justify-items: start;
  padding: 0.75rem 1rem;
  background: var(--selected);
  border-bottom: 1px solid var(--border);
}

h2 { font-size: 1.05rem }
p { font-size: 0.85rem }
.controls { display: flex; flex-wrap: wrap; gap: 0.4rem; justify-content: space-between; width: 100% }
.mover { display: flex; gap: 0.3rem; align-items: center; font-size: 0.8rem }
