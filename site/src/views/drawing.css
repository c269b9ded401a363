.deck { display: block; width: 100%; background: var(--ground); user-select: none }

text { text-anchor: middle; dominant-baseline: central; pointer-events: none }
.ruler { fill: #b4c0b4 }
.joist { fill: #77705c }

.piece rect { fill: var(--wood); stroke: var(--ground); stroke-width: 1 }
.piece text { fill: var(--ink-on-wood) }
.cut-number { font-weight: 700 }

.flag { fill: #e0201833; stroke: #d3170f; stroke-width: 2.5; pointer-events: none }
