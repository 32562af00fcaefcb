@import "stet/look";

/* The build works out the page's colors from this one. `stet doc PAGE-PARTS.look` has the other settings, and the classes. */
@palette { color: #1d4f91; gray: cool }

/* Work-jacket navy and safety yellow. The text is large, since it's often read outdoors on a phone. */
:root {
  --navy: #12284a;
  --hi-vis: #ffc72c;
  --font-size: 16px;
}

h1 { font-weight: 800 }
.shell > header { border-bottom: 4px solid var(--hi-vis) }
.cards { display: grid; gap: .75rem; padding: 0; list-style: none }
.hint { display: block; margin-top: .25rem }
.visit-form { max-width: 52rem }
form > p { max-width: none; margin: 0 }
.short-fields { --column-width: 9.5rem }

.sign-in { width: calc(100% - 2rem); max-width: 24rem; margin-inline: auto }
.signed-out { visibility: hidden }
.sign-in-again { width: 26rem; border: 0; background: none; box-shadow: none }
.sign-in-again[open] { display: grid; gap: 1rem }
.sign-in-again > .row { order: -1 }
.sign-in-again::backdrop { background: var(--background) }
fieldset[name=code] { display: contents }
.directions { white-space: pre-line; overflow-wrap: anywhere }
.problem { max-width: 40rem; margin: 2rem auto; padding-inline: 1rem }
.name { overflow-wrap: anywhere }

/* A topic is a sentence or two, so it gets room in a row, and a whole line on a phone's card. */
td.wrap { padding-block: .5rem }
td.topic, td.came { grid-column: 1 / -1; flex-basis: 100% }

.sheet td.wrap:not(.came) { overflow-wrap: anywhere }
td.came::before { display: none !important }

/* The sheet's columns give way on a tablet or on paper, so that its last one is never out of sight. */
@media print, (max-width: 64rem) {
  .sheet :is(col, th, td) { width: auto !important; min-width: 0 !important; max-width: none !important }
  .sheet th { white-space: normal }
}

@media print, (40rem < width <= 64rem) { .sheet td.wrap { min-width: 5.5rem !important } }

@media print { .sheet { font-size: .875rem } .sheet td:first-child { white-space: nowrap } }
@media print { .screen-only, .shell > header .row { display: none !important } }
@media screen { .print-only { display: none !important } }
.account { align-items: start }
