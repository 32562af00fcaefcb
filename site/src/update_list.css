.update { display: flex; align-items: center; justify-content: space-between; gap: 1rem }
p { min-width: 0; max-width: none; overflow-wrap: anywhere }
button { flex: none; background: var(--card) }
