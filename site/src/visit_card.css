.visit { display: grid; grid-template-columns: auto minmax(0, 1fr); gap: 1rem; align-items: center }
.visit > :global(:nth-child(n + 3)) { grid-column: 1 / -1 }
.chosen { box-shadow: inset 5px 0 var(--hi-vis) }

@media (min-width: 56rem) {
  .visit { grid-template-columns: auto minmax(0, 1fr) 19rem 14rem; gap: 1.25rem }
  .visit > :global(:nth-child(n + 3)) { grid-column: auto }
}

.about { display: grid; gap: .15rem; overflow-wrap: anywhere }
.about h3 { margin: 0 0 .15rem; font-size: 1.15rem }
.about a { color: inherit }
.buttons { display: grid; gap: .25rem }
.about p { display: flex; gap: .4rem; margin: 0; color: var(--muted-foreground) }
.about :global(svg) { flex: none; margin-top: .15em }

.date-block {
  display: grid; justify-items: center; width: 3.75rem; padding-block: .45rem;
  border-radius: var(--radius); background: var(--muted); line-height: 1.15;
}
.date-block span { font-size: .75rem; font-weight: 600; letter-spacing: .06em; text-transform: uppercase }
.date-block strong { font-size: 1.6rem; font-weight: 800 }
