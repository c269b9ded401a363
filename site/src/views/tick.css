.tick { display: flex; gap: 0.4rem; align-items: center; font-size: 0.85rem; cursor: pointer }
.tick :global(input) { margin: 0 }
