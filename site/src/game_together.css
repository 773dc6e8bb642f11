.request { padding: 0.75rem 1rem; border-radius: var(--radius); background: var(--muted) }
.request p { flex: 1 1 12rem; margin: 0; font-weight: 600 }
.player-field { --gap: 0.4rem }
.player-field :global(input) { width: 100% }
