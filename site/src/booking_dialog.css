button, :global(.candidate) { min-height: 2.75rem }
.booking :global([role=tab]) { flex: 1; justify-content: center; min-height: 2.75rem }
.finder :global(input) { width: 100%; min-height: 2.75rem }
