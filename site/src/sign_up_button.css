.sign-up { display: grid; gap: .35rem; text-align: center }
.sign-up:empty { display: none }
button { min-height: 2.75rem }
small { color: var(--muted-foreground) }
.yours { display: flex; align-items: center; justify-content: center; gap: .35rem; margin: 0; font-weight: 600 }
