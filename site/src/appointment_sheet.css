.row-buttons { display: flex; flex-wrap: wrap; align-items: center; gap: .5rem }
.row-buttons button { flex: 1 1 5.5rem; min-height: 2.75rem }

/* Beside the marks, it would turn up just where Missed had been tapped. */
.row-buttons .clear { flex-basis: 100% }

.seen[aria-pressed=true] { border-color: transparent; background: #17683a; color: white }
.missed[aria-pressed=true] { border-color: transparent; background: var(--hi-vis); color: var(--navy) }
.ticks, .ticks span { display: flex; align-items: center; gap: .25rem; white-space: nowrap }
.ticks { gap: .75rem }
.guest .badge { margin-inline-start: .25rem }
