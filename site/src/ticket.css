.ticket {
  display: grid; padding: 0; overflow: hidden; overflow-wrap: anywhere;
  border: 0; border-inline-start: 8px solid var(--hi-vis); border-radius: var(--radius);
  background: var(--navy); color: white; gap: 0;
}
.ticket > div, .ticket p, .ticket h2, .ticket h3 { margin: 0 }
.time, .place { display: grid; gap: .25rem; align-content: start; padding: 1.25rem 1.5rem }
.time { border-bottom: 2px dashed #ffffff40 }
.time h2 { display: flex; align-items: center; gap: .4rem; color: var(--hi-vis); font-size: 1rem }
.time strong { font-size: 2.6rem; font-weight: 800; line-height: 1.15 }
.place h3 { font-size: 1.35rem }
.ticket .muted { color: #c3d0e4 }
.ticket .row { margin-top: .75rem; --gap: .75rem }
.ticket button { min-height: 2.75rem; background: #ffffff26; color: white }
.ticket button:hover { background: #ffffff40 }
.times { display: grid; grid-template-columns: repeat(auto-fill, minmax(6.5rem, 1fr)); gap: .5rem }
.times button { min-height: 2.75rem; white-space: normal }

@media (min-width: 44rem) {
  .ticket { grid-template-columns: 2fr 3fr }
  .time { border-bottom: 0; border-inline-end: 2px dashed #ffffff40 }
}
.ticket a { color: var(--hi-vis) }
