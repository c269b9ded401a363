.picker {
  display: flex;
  flex-direction: column;
  overflow: hidden;
  background: var(--card);
  border: 1px solid var(--border);
  border-radius: 12px;
  outline: none;
}

.shelves { position: relative; padding: 0.5rem; overflow-y: auto; scroll-padding-block: 2.5rem }
section { margin-block-end: 0.6rem }
header { display: flex; justify-content: space-between; align-items: center; min-height: 1.6rem; padding-inline: 0.5rem }
h3 { font-size: 0.75rem; letter-spacing: 0.05em; text-transform: uppercase; color: var(--muted-foreground) }
p { padding: 0.25rem 0.5rem; font-size: 0.8rem; color: var(--muted-foreground) }

/* The store's heading waits at the foot of the panel until its boards are scrolled into sight. */
.store { display: contents }
.store header { position: sticky; bottom: -0.5rem; margin-inline: -0.5rem; padding: 0.45rem 1rem; background: var(--card); border-top: 1px solid var(--border) }
.store h3 button { display: flex; gap: 0.25rem; align-items: center; letter-spacing: inherit; text-transform: inherit }

.wood {
  display: grid;
  grid-template-columns: auto 1fr auto;
  gap: 0.1rem 0.5rem;
  align-items: baseline;
  width: 100%;
  padding: 0.2rem 0.5rem 0.4rem;
  border-radius: 6px;
}
.wood:enabled:hover { background: var(--selected) }
.wood:disabled { opacity: 0.6 }

.size { font-weight: 600 }
.size small { font-weight: 400; color: var(--muted-foreground) }
.marks { overflow: hidden; font-size: 0.8rem; font-weight: 600; text-align: start; text-overflow: ellipsis; white-space: nowrap }
.marks:not(:empty) { min-width: 2.25rem }
.outcome { justify-self: end; font-size: 0.8rem; color: var(--muted-foreground) }
.outcome :global(svg) { margin-inline-end: 0.3rem; color: var(--destructive) }

/* The solid part of a bar is the piece, and the pale part is what would be left. */
.bar { grid-column: 1 / -1; display: flex; height: 7px; overflow: hidden; border-radius: 2px; background: color-mix(in srgb, var(--wood) 30%, transparent) }
.bar span { background: var(--wood) }
