h1 { overflow-wrap: anywhere }
.facts { display: grid; gap: 0; align-content: start; overflow-wrap: anywhere }
.facts dt { color: var(--muted-foreground); font-size: .875rem }
.facts dd { margin: 0 0 .75rem; font-weight: 500 }
.facts dd:last-child { margin: 0 }
