.pitch { max-width: 48rem; color: var(--muted-foreground); white-space: pre-line }
aside { --gap: .6rem }
aside > .eyebrow:not(:first-child) { margin-top: .75rem }
.cards > li { display: grid; gap: .35rem; padding: .75rem 1rem }
.cards > li > .row { flex-wrap: nowrap }
.cards p { font-size: .9rem }
.cards .link { font-size: .85rem }
.what-if { --gap: .75rem; padding: 1rem }
.what-if :global(.format-name svg) { display: none }
