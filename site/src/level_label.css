/* The width is held while a level is worked out, so that nothing moves when it comes. */
.level { min-width: 3.3em; text-align: center; color: var(--muted-foreground) }
.gentle { color: #a0eede }
.steady { color: #b9c4da }
.tough { color: #ffbef0 }
