.figures { display: grid; grid-template-columns: repeat(auto-fit, minmax(8rem, 1fr)); gap: 0.6rem; margin: 0 }
.figures div { padding: 0.5rem 0.8rem; background: var(--card); border: 1px solid var(--border); border-radius: 8px }

dt, dd { margin: 0; font-size: 0.8rem; font-weight: 400; color: var(--muted-foreground) }
dt + dd { font-size: 1.25rem; font-weight: 650; line-height: 1.3; color: var(--foreground) }
.swatch { display: inline-block; width: 1.2rem; height: 0.6rem; margin-inline-end: 0.4rem; border-radius: 2px; background: var(--wood) }
