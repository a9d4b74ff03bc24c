@import "stet/look";

@palette { color: #34407f; gray: warm }

:root { --font-heading: "Iowan Old Style", Charter, Georgia, "Noto Serif KR", "Liberation Serif", serif }

.with-aside { display: grid; grid-template-columns: minmax(0, 1fr); gap: 1.5rem; align-items: start }
@media (min-width: 60rem) { .with-aside { grid-template-columns: minmax(0, 1fr) 23rem } }

.pair { display: grid; grid-template-columns: repeat(auto-fit, minmax(11rem, 1fr)); gap: 1rem }

/* Signing in */
.sign-in { width: 100%; max-width: 26rem; margin: 8vh auto 0 }
.signed-out { visibility: hidden }
.sign-in-again { width: 26rem; border: 0; background: none; box-shadow: none }
.sign-in-again[open] { display: grid; gap: 1rem }
.sign-in-again > .row { order: -1 }
.sign-in-again::backdrop { background: var(--background) }
.sign-in .seal { width: 2.5rem; height: 2.5rem; color: var(--primary-text) }
