.note-form { display: grid; grid-template-columns: minmax(0, 1fr) auto; gap: .5rem; align-items: start; max-width: none }
.note-form textarea { min-height: 2.4rem }
.timeline { display: grid; gap: 0; padding: 0; margin-inline-start: .3rem; list-style: none; font-size: .92rem; overflow-wrap: anywhere }
.timeline > li { position: relative; margin: 0; padding: 0 0 .9rem 1.1rem; border-inline-start: 1px solid var(--border) }
.timeline > li:last-child { padding-bottom: 0; border-color: transparent }
.timeline > li::before { content: ""; position: absolute; inset-inline-start: -4px; top: .5em; width: 7px; height: 7px; border-radius: 50%; background: var(--muted-foreground) }
blockquote { margin: .3rem 0; padding: .45rem .7rem; border: 0; border-radius: 6px; background: var(--muted); color: inherit; white-space: pre-line }
.timeline p { margin: 0 }
