.market td:not(.spotlit) .cell { transition: opacity .15s }
.has-spotlight td:not(.spotlit) .cell { opacity: .3 }
.spotlit .cell, .cell[aria-pressed=true] { outline: 2px solid var(--foreground); outline-offset: -1px }

.thumbnail { display: grid; grid-template-columns: .8rem repeat(16, minmax(0, 1fr)); gap: 2px; align-items: center }
.thumbnail small { font-size: .55rem; letter-spacing: -.03em; text-align: center; color: var(--muted-foreground) }
.thumbnail .cell { aspect-ratio: 1; border-radius: 3px }
