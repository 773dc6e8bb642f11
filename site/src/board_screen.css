.board {
  --background: #0a1830;
  --card: #102448;
  --muted: #1a3358;
  display: grid;
  align-content: start;
  align-items: start;
  gap: 1.25rem 2rem;
  min-height: 100dvh;
  padding: 1.25rem 2rem;
  background: var(--background);
  color: var(--foreground);
}

.board :global(:is(th, td)) { background: var(--background) }
header { grid-column: 1 / -1 }
strong { color: var(--ball); font: 800 1.6rem ui-monospace, monospace }

/* Everyone reads this screen, so it doesn't single out whoever is signed in on it. */
.board :global(.court .seat.me) { background: none; color: inherit; font-weight: 600 }

@media (min-width: 60rem) {
  .board { grid-template-columns: minmax(0, 1fr) 28rem }
}
