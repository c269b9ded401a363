/* A cell has its column's class, from cut_list.stet. A heading can't be given one, so it goes by its label.
   A td that's an only child is the message for an empty list. */
.cut-table :global(td) { height: auto; padding-block: 0.3rem }
.cut-table :global(.joists-cell), .measurement { white-space: nowrap }

/* The whole of a tick's cell takes a press. */
.cut-table :global(.tick-cell) { position: relative }
.cut-table :global(.tick) { position: absolute; inset: 0; padding-inline-start: 0.2rem }

@media screen {
  .cut-table { max-height: 75vh }
}

/* On paper the short columns give up their room, so that a note still fits on one line. */
@media print {
  .cut-table :global(th:is([aria-label="Cut"], [aria-label="No."], [aria-label="Row"])),
  .cut-table :global(td:is(.tick-cell, .number-cell, .row-cell, :only-child)) { width: 2.75rem !important; min-width: 0; padding-inline: 0.25rem }
}

/* With no room for seven columns, a cut's tick and note go under the rest. Cards would fit only three cuts on a phone. */
@container (max-width: 45rem) {
  .cut-table :global(:is(table, thead, tbody)) { display: block; min-width: 0 }
  .cut-table :global(thead) { position: sticky; top: 0; z-index: 1 }
  .cut-table :global(tr) { display: grid; grid-template-columns: 3.25rem 1fr minmax(6.25rem, 1.4fr) 3.25rem 5rem }
  .cut-table :global(tbody tr) { border-bottom: 1px solid var(--border) }
  .cut-table :global(:is(th, td)) { width: auto; min-width: 0; height: auto; padding: 0.3rem 0.25rem; border: 0 }
  .cut-table :global(th) { align-content: center }
  .cut-table :global(th button) { gap: 0; margin-inline: 0; padding-inline: 0 }
  .cut-table :global(:is(th[aria-label="Joists"], .joists-cell)) { padding-inline: 1rem 0 }
  .cut-table :global(th:is([aria-label="Cut"], [aria-label="Note"])) { display: none }
  .cut-table :global(.tick-cell) { grid-area: 2 / 1; min-height: 2.75rem }
  .cut-table :global(.tick) { justify-content: end; padding-inline-end: 0.25rem }
  .cut-table :global(td:is(.note-cell, :only-child)) { grid-column: 2 / -1; align-content: center; padding-top: 0; font-size: 0.8rem; color: var(--muted-foreground) }
  .cut-table :global(td:only-child) { grid-column: 1 / -1 }
}

/* On the narrowest phones the board goes under the rest too, so that the longest measurement fits on a line. */
@container (max-width: 21.5rem) {
  .cut-table :global(tr) { grid-template-columns: 3.25rem 1fr 3.25rem 5rem }
  .cut-table :global(th[aria-label="Board"]) { display: none }
  .cut-table :global(.board-cell) { grid-area: 2 / 2 / 3 / -1; padding-block: 0 }
  .cut-table :global(.tick-cell) { grid-row: 2 / 4 }
}
