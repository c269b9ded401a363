.page { display: grid; grid-template-columns: minmax(0, 1fr); gap: 0.75rem; max-width: 100rem; margin-inline: auto; padding: 0.75rem clamp(0.75rem, 2vw, 1.25rem) 3rem }

main { display: grid; grid-template-columns: minmax(0, 1fr); gap: 0.6rem 1.25rem; align-items: start }
.column { display: grid; grid-template-columns: minmax(0, 1fr); gap: 0.6rem }
.news { min-height: 1.5em; font-size: 0.9rem }

/* In one column, the pile scrolls by itself, so that the drawing stays in sight above it. */
main > :global(aside) { max-height: max(20rem, 55dvh) }

@media screen and (min-width: 60rem) {
  main { grid-template-columns: minmax(0, 1fr) 21.5rem; grid-template-rows: auto 1fr }
  main > :global(aside) { position: sticky; top: 0.75rem; grid-area: 1 / 2 / 3; max-height: calc(100dvh - 4.5rem) }
}

/* A grid doesn't break well across sheets of paper. */
@media print {
  .page, main { display: block; padding: 0 0.4rem; print-color-adjust: exact }
}
