.steps { display: grid; grid-template-columns: repeat(4, 1fr); gap: .35rem; margin-bottom: 1.5rem; padding: 0; list-style: none; font-size: .82rem; color: var(--muted-foreground) }
.steps > li { margin: 0; padding-top: .35rem; border-top: 4px solid var(--border) }
.steps > .reached { border-color: var(--primary) }
.steps > [aria-current] { font-weight: 600; color: var(--foreground) }
h1, h2, .signed-as { overflow-wrap: anywhere }
hgroup a { margin-inline-end: .4rem }
