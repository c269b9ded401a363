.flags { margin: 0; padding: 0.15rem 0.4rem 0.15rem 0.75rem; border-radius: 8px; background: var(--destructive-soft) }
li { display: flex; gap: 0.5rem; align-items: center; margin: 0; padding-block: 0.2rem; font-size: 0.9rem }
li :global(svg) { color: var(--destructive) }
span { flex: 1 }

@media screen {
  .flags { max-height: 8.25rem; overflow-y: auto }
}
