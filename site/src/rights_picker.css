th button { padding: .3rem .4rem; border-radius: 5px; font: inherit; color: inherit; text-align: start }
th button:hover { background: var(--muted) }
th button[aria-pressed=true] { background: none; font-weight: 700; color: var(--primary-text) }
tbody th button { width: 100% }
.rights-grid label.cell { justify-content: start; padding-inline: .6rem; font-weight: 400; cursor: pointer }
/* A solid fill would look ticked here. */
.is-sold { background: repeating-linear-gradient(135deg, var(--card) 0 5px, var(--border) 5px 7px); border-color: var(--border); color: var(--foreground) }
.is-sold > span { padding-inline: .2rem; border-radius: 3px; background: var(--card) }
.chosen { outline: 2px solid var(--primary); outline-offset: -1px }
.chosen.is-free { background: color-mix(in srgb, var(--primary) 12%, var(--card)); color: var(--foreground) }
@media (max-width: 40rem) {
  th button { padding-inline: 0 }
  .rights-grid label.cell { gap: .2rem; padding-inline: .25rem; font-size: .65rem }
}
