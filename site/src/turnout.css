.turnout { display: grid; gap: .3rem }
small { color: var(--muted-foreground) }
.bar { height: .75rem; overflow: hidden; border-radius: 1rem; background: var(--border) }
.bar > div { height: 100%; background: light-dark(var(--navy), #3f639b) }
.hats { display: flex; flex-wrap: wrap; gap: .25rem }
.hat {
  display: grid; place-items: center; width: 1.85rem; height: 1.85rem;
  border: 2px dashed var(--input); border-radius: 50%;
}
.hat.taken { border: 0; background: light-dark(var(--navy), #3f639b); color: white }
.hat.mine { background: var(--hi-vis); color: var(--navy) }
