button, :global(.candidate) { min-height: 2.75rem }
.segmented { display: flex }
.segmented button { flex: 1 }
.finder :global(input) { width: 100%; min-height: 2.75rem }
