.boards { display: grid; grid-template-columns: repeat(auto-fill, minmax(min(100%, 21rem), 1fr)); gap: 0.6rem 1.5rem; margin: 0; padding: 0 }
li { display: grid; grid-template-columns: 5.5rem 1fr; align-content: start; margin: 0; break-inside: avoid }
.name { display: grid; grid-row: span 2; align-content: start }
.under { display: flex; flex-wrap: wrap; column-gap: 0.75rem; align-items: baseline }
small, .sum { font-size: 0.8rem; color: var(--muted-foreground) }

/* The hatching shows wherever no piece covers it, which is the leftover. */
.plank {
  display: flex;
  height: 1.4rem;
  overflow: hidden;
  border-radius: 3px;
  background: repeating-linear-gradient(135deg, var(--wood) 0 1.5px, transparent 1.5px 5px);
  box-shadow: inset 0 0 0 1px var(--wood);
}
.plank span { font-size: 0.75rem; font-weight: 700; line-height: 1.4rem; text-align: center; color: var(--ink-on-wood); background: var(--wood) }
.plank span + span { border-inline-start: 2px solid var(--ink-on-wood) }
.plank .spoiled { color: var(--foreground); background: var(--border) }
.plank .separate { color: var(--foreground); background: none; border-inline-end: 2px solid var(--ink-on-wood) }
