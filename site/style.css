@import "stet/look";

@palette { color: #2f6b4f; gray: warm }

:root {
  --ground: #26332c;
  --ink-on-wood: #2b1a0c;
}

/* Wood on hand is cedar, and wood to buy is blue. Each board has one of five shades, as real ones would. */
.on_hand { --wood: hsl(29 58% var(--shade, 66%)) }
.to_buy { --wood: hsl(200 38% calc(var(--shade, 66%) + 8%)) }
.shade-0 { --shade: 66% }
.shade-1 { --shade: 72% }
.shade-2 { --shade: 62% }
.shade-3 { --shade: 69% }
.shade-4 { --shade: 59% }

h1, h2, h3, p { margin: 0 }

@media screen {
  .paper-only { display: none !important }
}

@media print {
  .screen-only { display: none !important }
}
