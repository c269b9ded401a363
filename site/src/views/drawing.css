.frame { overflow: hidden; border-radius: 12px }
.deck { display: block; width: 100%; background: var(--ground); user-select: none }

text { text-anchor: middle; dominant-baseline: central; pointer-events: none }
.ruler, .caption, .piece text.below { fill: #b4c0b4 }
.caption { font-size: 13px }
pattern path { fill: none; stroke: #4a2a0c1c; stroke-width: 0.8 }
.joist { fill: #77705c }

.face { fill: var(--wood); stroke: var(--ground); stroke-width: 1 }
.piece text { fill: var(--ink-on-wood) }
.cut-number { font-weight: 700 }

/* A cut piece is hatched and has a tick, which both show in black and white. A plate keeps its label clear. */
pattern line { stroke: var(--ink-on-wood); stroke-width: 1.2 }
.plate { fill: var(--wood); stroke: var(--ground); stroke-width: 1 }

.flag { fill: #e0201833; stroke: #d3170f; stroke-width: 2.5; pointer-events: none }

.stretch { cursor: pointer; outline: none }
.gap { fill: #ffffff0d }
.gap.stub { fill: #ff5a4d77 }
.gap:hover { fill: #ffffff30 }
.piece:hover .face { fill: color-mix(in srgb, var(--wood) 75%, white) }

.outline { fill: none; stroke: white; stroke-width: 2.5; filter: drop-shadow(0 0 2px black); pointer-events: none }
.outline.bare { fill: #ffd966a0 }
.preview { fill: #fff3cfe0; pointer-events: none }
.preview.flagged { fill: #ffb4abe8 }
.preview text { fill: var(--ink-on-wood); font-weight: 700 }

@media screen {
  .piece.same-board { --wood: #ffd966 }
  .piece.same-board .face { fill: var(--wood) }
}

@media print {
  .deck { max-height: 85vh; background: none }
  .ruler, .caption, .piece text.below { fill: black }
  .joist { fill: #ccc }
  .outline, .preview, .frame :global(button) { display: none }
}

/* On a small drawing the zoom buttons would cover the last rows, so they get a strip of their own. */
@media screen and (max-width: 75rem) {
  .frame { padding-block-end: 2rem; background: var(--ground) }
}
