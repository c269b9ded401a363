section > :global(header) {
  display: flex;
  flex-wrap: wrap;
  gap: 0.5rem;
  justify-content: space-between;
  align-items: center;
  min-height: 2rem;
  margin-block: 0.6rem;
  font-size: 0.9rem;
  color: var(--muted-foreground);
}

section :global(.cut-table td) { height: auto; padding-block: 0.3rem }
section :global(td) { white-space: normal }
section :global(:is(td.joists, .measurement)) { white-space: nowrap }

/* The whole of a tick's cell takes a press. */
section :global(.cut-table td:has(.tick)) { position: relative }
section :global(.cut-table .tick) { position: absolute; inset: 0; padding-inline-start: 0.2rem }

h2 { margin-block-start: 1.5rem; break-after: avoid }

@media screen {
  section { container-type: inline-size }
  section :global(.cut-table) { max-height: 75vh }

  /* A table only draws the rows that are in view. It adds the rest for a printout, but not if it's under display: none. */
  section.put-away { contain: strict; visibility: hidden }

  /* Board by board has no table, and is slow to lay out for a large deck. */
  section.put-away :global(.boards) { display: none }
}

/* On paper the short columns give up their room, so that a note still fits on one line. */
@media print {
  section :global(.cut-table :is(th, td):is(:nth-child(1), :nth-child(2), :nth-child(5))) { width: 2.75rem !important; min-width: 0; padding-inline: 0.25rem }
}

/* With no room for seven columns, a cut's tick and note go under the rest. Cards would fit only three cuts on a phone. */
@container (max-width: 45rem) {
  section :global(.cut-table :is(table, thead, tbody)) { display: block; min-width: 0 }
  section :global(.cut-table thead) { position: sticky; top: 0; z-index: 1 }
  section :global(.cut-table tr) { display: grid; grid-template-columns: 3.25rem 1fr minmax(6.25rem, 1.4fr) 3.25rem 5rem }
  section :global(.cut-table tbody tr) { border-bottom: 1px solid var(--border) }
  section :global(.cut-table :is(th, td)) { width: auto; min-width: 0; height: auto; padding: 0.3rem 0.25rem; border: 0 }
  section :global(.cut-table th) { align-content: center }
  section :global(.cut-table th button) { gap: 0; margin-inline: 0; padding-inline: 0 }
  section :global(.cut-table :is(th, td):nth-child(6)) { padding-inline: 1rem 0 }
  section :global(.cut-table th:is(:first-child, :last-child)) { display: none }
  section :global(.cut-table td:has(.tick)) { grid-area: 2 / 1; min-height: 2.75rem }
  section :global(.cut-table .tick) { justify-content: end; padding-inline-end: 0.25rem }
  section :global(.cut-table td:last-child) { grid-column: 2 / -1; align-content: center; padding-top: 0; font-size: 0.8rem; color: var(--muted-foreground) }
  section :global(.cut-table td:only-child) { grid-column: 1 / -1 }
}

/* On the narrowest phones the board goes under the rest too, so that the longest measurement fits on a line. */
@container (max-width: 21.5rem) {
  section :global(.cut-table tr) { grid-template-columns: 3.25rem 1fr 3.25rem 5rem }
  section :global(.cut-table th:nth-child(3)) { display: none }
  section :global(.cut-table td:nth-child(3)) { grid-area: 2 / 2 / 3 / -1; padding-block: 0 }
  section :global(.cut-table td:has(.tick)) { grid-row: 2 / 4 }
}
