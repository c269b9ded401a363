section > :global(header) {
  display: flex;
  flex-wrap: wrap;
  gap: 0.5rem;
  justify-content: space-between;
  align-items: center;
  min-height: 2rem;
  margin-block: 0.6rem;
  font-size: 0.9rem;
  color: var(--muted-foreground);
}

section :global(.cut-table td) { height: auto; padding-block: 0.3rem }
section :global(td) { white-space: normal }

h2 { margin-block-start: 1.5rem; break-after: avoid }

@media screen {
  section :global(.cut-table) { max-height: 75vh }
}
