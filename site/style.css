@import "stet/look";

@palette { color: #34407f; gray: warm }

:root { --font-heading: "Iowan Old Style", Charter, Georgia, "Noto Serif KR", "Liberation Serif", serif }

.with-aside { display: grid; grid-template-columns: minmax(0, 1fr); gap: 1.5rem; align-items: start }
@media (min-width: 60rem) {
  .with-aside { grid-template-columns: minmax(0, 1fr) 23rem }
  .sticky { position: sticky; top: 4.5rem }
}

.pair { display: grid; grid-template-columns: repeat(auto-fit, minmax(8.5rem, 1fr)); gap: 1rem }

.inline-form { display: grid; grid-template-columns: minmax(0, 1fr) auto; gap: .5rem; align-items: end }
.inline-form > button { align-self: end }
.stack > :not(dialog), .cards p { margin-block: 0 }
.stats { margin-bottom: 1.75rem }
.list.card { padding-block: .4rem }
.list > li { flex-wrap: wrap; align-items: center }
.list > li > div { flex: 1 1 14rem }
.list small { white-space: normal }
nav .badge { padding: 0 .45rem; border-radius: 1rem; background: light-dark(#c0392b, #e58a7e); color: light-dark(#fff, #2a0e0a); font-weight: 600 }
.cards { display: grid; gap: .6rem; padding: 0; list-style: none }
.call-back { border-inline-start: 4px solid light-dark(#cf4a3a, #e58a7e) }
.eyebrow { font: 600 .75rem var(--font-sans); letter-spacing: .06em; text-transform: uppercase; color: var(--muted-foreground) }
.buyer { font-weight: 600; color: inherit; text-decoration: none; overflow-wrap: anywhere }
.buyer:hover { text-decoration: underline }
.sentence::first-letter { text-transform: uppercase }
.facts { display: grid; gap: .7rem }
.facts:empty { display: none }
.facts dt { font-size: .8rem; font-weight: 600 }
.facts dt:not(.warning, .danger, .success) { color: var(--muted-foreground) }
.facts dd { margin: 0; overflow-wrap: anywhere }

/* Grids of rights. A cell's state shows in its fill and its edge, and not only in its hue. */
.rights-grid { width: 100%; table-layout: fixed; border-collapse: separate; border-spacing: 3px; font-size: .85rem }
.rights-grid :is(th, td) { height: auto; padding: 0; border: 0; background: none }
.rights-grid tr:hover { background: none }
.rights-grid thead th { padding-block: .25rem; text-align: center }
.rights-grid thead td { width: min(9.5rem, 26vw) }
.rights-grid tbody th { padding-inline-end: .5rem; font-weight: 500; line-height: 1.1; color: var(--foreground); white-space: normal }
.rights-grid .cell { display: flex; align-items: center; justify-content: center; gap: .35rem; width: 100%; height: 2.1rem; padding: 0 .4rem; border-radius: 5px; font-size: inherit }
.rights-grid .cell > span { overflow: hidden; text-overflow: ellipsis; white-space: nowrap }
.rights-grid svg { flex: none; width: .95rem; height: .95rem }
.format-name { display: inline-flex; align-items: center; gap: .35rem }
@media (max-width: 40rem) {
  .rights-grid { font-size: .75rem }
  .rights-grid thead td { width: 4.8rem }
  .rights-grid.market .cell { padding-inline: .2rem; font-size: .68rem; line-height: 1.15 }
  .market .cell > span { max-height: 2.3em; text-align: center; white-space: normal }
  .format-name svg, .market .cell svg { display: none }
}

.cell { border: 1px solid transparent }
.is-sold { background: light-dark(#2b3470, #aab4f2); color: light-dark(#fff, #14183a); font-weight: 600 }
.is-contested { background: light-dark(#fbcf6b, #7a5208); border-color: light-dark(#d99a1c, #c48d1f); color: light-dark(#4a3000, #ffe9b8); font-weight: 600 }
.is-wanted { background: light-dark(#dff2e6, #17382a); border-color: light-dark(#8cc7a3, #35785a); color: light-dark(#17553a, #b5e6cb) }
.is-free { background: light-dark(#f6f5f2, #232220); border-color: light-dark(#e5e2dc, #34322f); color: var(--muted-foreground) }

.legend { display: flex; flex-wrap: wrap; gap: .25rem .7rem; font-size: .8rem }
.legend > span { display: inline-flex; align-items: center; gap: .25rem }
.legend i { width: .75rem; height: .75rem; border-radius: 3px }

/* Signing in */
.sign-in { width: 100%; max-width: 26rem; margin: 8vh auto 0 }
.signed-out { visibility: hidden }
.sign-in-again { width: 26rem; border: 0; background: none; box-shadow: none }
.sign-in-again[open] { display: grid; gap: 1rem }
.sign-in-again > .row { order: -1 }
.sign-in-again::backdrop { background: var(--background) }
.sign-in .seal { width: 2.5rem; height: 2.5rem; color: var(--primary-text) }
