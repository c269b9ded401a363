section > :global(header) {
  display: flex;
  flex-wrap: wrap;
  gap: 0.5rem;
  justify-content: space-between;
  align-items: center;
  min-height: 2rem;
  margin-block-end: 0.6rem;
  font-size: 0.9rem;
  color: var(--muted-foreground);
}

h2 { margin-block-start: 1.5rem; break-after: avoid }

@media screen {
  section :global(.cut-table) { max-height: 75vh }
}
