.impact { display: grid; gap: 1rem; padding: 0; list-style: none }
.impact:empty { display: none }
.impact > li { display: grid; gap: .2rem; padding-top: 1rem; border-top: 1px solid var(--border) }
