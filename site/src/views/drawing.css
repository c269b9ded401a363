.deck { display: block; width: 100%; background: var(--ground); user-select: none }

text { text-anchor: middle; dominant-baseline: central; pointer-events: none }
.ruler { fill: #b4c0b4 }
.joist { fill: #77705c }

.piece rect { fill: var(--wood); stroke: var(--ground); stroke-width: 1 }
.piece text { fill: var(--ink-on-wood) }
.cut-number { font-weight: 700 }

.flag { fill: #e0201833; stroke: #d3170f; stroke-width: 2.5; pointer-events: none }

.stretch { cursor: pointer; outline: none }
.gap { fill: #ffffff0d }
.gap.stub { fill: #ff5a4d77 }
.gap:hover { fill: #ffffff30 }
.piece:hover rect { fill: color-mix(in srgb, var(--wood) 75%, white) }
.piece.same-board rect { fill: #ffe08a }

.outline { fill: #ffd23f26; stroke: #ffd23f; stroke-width: 2.5; pointer-events: none }
.preview { fill: #fff3cfe0; pointer-events: none }
.preview.flagged { fill: #ffb4abe8 }
.preview text { fill: var(--ink-on-wood); font-weight: 700 }
