.terms { grid-template-columns: 1fr 1fr }
.whole { grid-column: 1 / -1 }
.figure { font-size: 1.35rem; font-weight: 600; font-variant-numeric: tabular-nums }
