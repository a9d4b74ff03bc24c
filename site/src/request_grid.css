.request { font-size: .8rem }
.request thead td { width: 24% }
.request .cell { height: 1.8rem; padding-inline: .15rem }
.not-asked { color: var(--muted-foreground); opacity: .5 }
.is-back { border-width: 2px; font-weight: 600 }
.is-lost { background: light-dark(#fde7e4, #44201c); border-color: light-dark(#e59a91, #93443b); color: light-dark(#a3261a, #ffb9b0); font-weight: 600 }
.is-gone { border: 1px dashed var(--border); color: var(--muted-foreground) }
