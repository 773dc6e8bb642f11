.game { display: block; overflow: hidden; padding: 0 }
.game > :global(*) { margin: 0 }
.game-heading { flex-wrap: nowrap; min-height: 3rem; padding: 0.4rem 0.8rem; --gap: 0.4rem }
.game-heading h3 { flex: 1; font-weight: 700 }
.game-actions { padding: 1rem; --gap: 0.75rem }
.game-note { max-width: none; padding: 0.5rem 0.8rem; font-size: 0.8rem }
.game-note p { margin: 0 }
