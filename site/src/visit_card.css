.visit { display: grid; grid-template-columns: auto minmax(0, 1fr); gap: 1rem; align-items: center }
.visit > :global(:nth-child(n + 3)) { grid-column: 1 / -1 }
.chosen { box-shadow: inset 5px 0 var(--hi-vis) }

@media (min-width: 56rem) {
  .visit { grid-template-columns: auto minmax(0, 1fr) 17rem 13rem; gap: 1.25rem }
  .visit > :global(:nth-child(n + 3)) { grid-column: auto }
}

.about { display: grid; gap: .15rem; overflow-wrap: anywhere }
.about h3 { font-size: 1.15rem }
.about p { display: flex; gap: .4rem; color: var(--muted-foreground) }
.about :global(svg) { flex: none; margin-top: .25em }

.date-block {
  display: grid; justify-items: center; align-self: start; width: 3.75rem; padding-block: .45rem;
  border-radius: var(--radius); background: var(--muted); line-height: 1.15;
}
.date-block span { font-size: .75rem; font-weight: 600; letter-spacing: .06em; text-transform: uppercase }
.date-block strong { font-size: 1.6rem; font-weight: 800 }
