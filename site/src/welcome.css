.welcome { display: grid; min-height: 100dvh; align-items: center; gap: 2rem; padding: 0 0 2rem }
.pitch {
  display: grid; gap: 1.25rem; align-content: center; align-self: stretch;
  padding: clamp(1.5rem, 6vw, 5rem);
  background: var(--navy); color: #e4ebf5; border-bottom: 6px solid var(--hi-vis);
}
.pitch > * { margin: 0 }
.wordmark { display: flex; align-items: center; gap: .5rem; color: var(--hi-vis); font-size: 1.25rem; font-weight: 700 }
h2 { color: white; font-size: clamp(1.6rem, 3.6vw, 2.9rem); line-height: 1.12; font-weight: 800 }
ol { display: grid; gap: .75rem; margin: 0; padding-inline-start: 1.4rem; font-size: 1.08rem }
li::marker { color: var(--hi-vis); font-weight: 800 }
strong { color: white }

@media (min-width: 56rem) {
  .welcome { grid-template-columns: 1fr 1fr; padding: 0 }
  .pitch { border-bottom: 0; border-inline-end: 6px solid var(--hi-vis) }
}
