.market td:not(.spotlit) .cell { transition: opacity .15s }
.has-spotlight td:not(.spotlit) .cell { opacity: .3 }
.spotlit .cell, .cell[aria-pressed=true] { outline: 2px solid var(--foreground); outline-offset: -1px }
.sale { min-width: 0; line-height: 1.1 }
.sale > div { overflow: hidden; text-overflow: ellipsis; white-space: nowrap }
.sale > small { display: block; font-size: .82em; font-weight: 400; line-height: inherit; color: inherit; white-space: normal }
@media (max-width: 40rem) {
  .rights-grid.market .cell { height: 2.5rem }
  .sale { text-align: center }
}

.thumbnail { display: grid; grid-template-columns: .8rem repeat(16, minmax(0, 1fr)); gap: 2px; align-items: center }
.thumbnail small { font-size: .55rem; letter-spacing: -.03em; text-align: center; color: var(--muted-foreground) }
.thumbnail .cell { aspect-ratio: 1; border-radius: 3px }
