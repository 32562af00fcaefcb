.heading { display: flex; flex-wrap: wrap; align-items: center; gap: .75rem 1rem }
.heading > div:not(.row) { flex: 1 1 12rem; min-width: 0; overflow-wrap: anywhere }
.round { break-inside: avoid }
.heading h2 a { color: inherit }
.stats { grid-template-columns: repeat(3, 1fr) }
.screen-only { --gap: 1.25rem }
