h2 { font-family: var(--font-heading); font-size: 1.25rem }
h2 .badge { font-family: var(--font-sans); vertical-align: middle }
h3 { font-size: 1.05rem; font-weight: 400 }
.empty { padding-block: 1.5rem; min-height: 0 }
.call { display: grid; grid-template-columns: repeat(auto-fit, minmax(min(22rem, 100%), 1fr)); gap: 1rem 2rem; align-items: start }
.follow-up, .last-day { font-size: .85rem }
.pile { gap: .75rem }
.pile + .pile { margin-top: 2.25rem }
