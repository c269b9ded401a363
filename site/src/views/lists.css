section > :global(header) {
  display: flex;
  flex-wrap: wrap;
  gap: 0.5rem;
  justify-content: space-between;
  align-items: center;
  min-height: 2rem;
  margin-block: 0.6rem;
  font-size: 0.9rem;
  color: var(--muted-foreground);
}

section :global(td) { white-space: normal }

h2 { margin-block-start: 1.5rem; break-after: avoid }

@media screen {
  /* cut_list.css goes by this width. */
  section { container-type: inline-size }

  /* A table only draws the rows that are in view. It adds the rest for a printout, but not if it's under display: none. */
  section.put-away { contain: strict; visibility: hidden }

  /* Board by board has no table, and is slow to lay out for a large deck. */
  section.put-away :global(.boards) { display: none }
}
