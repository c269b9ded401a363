.link { margin-inline-start: auto; font-size: 0.8rem }

/* A finger needs more room, but the words stay nearer their own board than the next. */
@media (pointer: coarse) {
  .link { align-items: start; min-height: 2.75rem }
}
