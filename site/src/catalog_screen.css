.shelf { display: grid; grid-template-columns: repeat(auto-fill, minmax(min(21rem, 100%), 1fr)); gap: 1rem; padding: 0; list-style: none }
@media (max-width: 40rem) { .search, .search input { width: 100%; flex-basis: 100% } }

.shelf > li { position: relative; display: grid; grid-template-rows: 1fr auto auto; gap: .9rem; padding: 1.1rem }
.shelf > li:hover { border-color: var(--primary) }
.shelf h2 { font-family: var(--font-heading); font-size: 1.3rem }
.shelf hgroup p { font-size: .85rem }
.shelf a { color: inherit; text-decoration: none }
.shelf h2 a::after { content: ""; position: absolute; inset: 0 }
.picture { position: relative }
