/* The fields wrap along with the button that follows them. */
.deck-form { display: contents }
.deck-form > label { width: 6.9rem }
label { gap: 0.15rem; font-size: 0.8rem }
input, select { width: 100%; min-width: 0 }

.more { display: grid; grid-template-columns: 1fr 1fr; gap: 0.6rem; align-items: end }
.whole-line { grid-column: 1 / -1 }
