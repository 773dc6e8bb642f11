.board {
  --background: #0a1830;
  --card: #102448;
  --muted: #1a3358;
  display: grid;
  align-content: start;
  align-items: start;
  gap: 1.25rem 2rem;
  min-height: 100dvh;
  padding: 1.25rem 2rem;
  background: var(--background);
  color: var(--foreground);
}

.board :global(:is(th, td)) { background: var(--background) }
header { grid-column: 1 / -1 }
strong { color: var(--ball); font: 800 1.6rem ui-monospace, monospace }

/* Everyone reads this screen, so it doesn't single out whoever is signed in on it. */
.board :global(.court .seat.me) { background: none; color: inherit; font-weight: 600 }

.play, .ranks { display: flex; flex-direction: column; gap: 0.5em; min-width: 0; min-height: 0 }
.caption { max-width: none; margin: 0; color: var(--muted-foreground); line-height: 1.1; text-align: end }

/* A wide screen is filled, and doesn't scroll. An em is 20 pixels at 1920 by 1080. */
@media (min-width: 60rem) {
  .board {
    grid-template: auto minmax(0, 1fr) / minmax(0, 1fr) 35em;
    align-items: stretch;
    gap: 0.5em 1em;
    height: 100dvh;
    padding: 0.6em 1.2em 0.8em;
    font-size: calc(100vw / 96);
  }

  header { flex-wrap: nowrap; font-size: 1.2em; white-space: nowrap }
  h1 { overflow: hidden; font-size: 1.4em; line-height: 1.3; text-overflow: ellipsis }
  header strong { font-size: 1.4em }
  .empty { margin-block: auto; font-size: 1.6em }
  .play :global(.banner) { flex: 1; flex-wrap: nowrap; padding: 2em; font-size: 1.6em }
  .play :global(.banner h2) { font-size: 1.5em }
  .play :global(.banner .eyebrow) { font-size: 1em }
  .play :global(.bench) { margin: 0; padding: 0.4em 0.6em; font-size: 1.25em; line-height: 1.2 }

  .courts { flex: 1; grid-template: minmax(0, 1fr) / minmax(0, 1fr); align-items: stretch; gap: 0.7em; min-height: 0 }
  .two { grid-template-rows: repeat(2, minmax(0, 1fr)) }
  .four { grid-template: repeat(2, minmax(0, 1fr)) / repeat(2, minmax(0, 1fr)) }
  .six { grid-template: repeat(3, minmax(0, 1fr)) / repeat(2, minmax(0, 1fr)) }

  /* A court takes the height that its heading and its notes leave. */
  .courts :global(.game) { display: flex; flex-direction: column; gap: 0 }
  .courts :global(.game-heading) { min-height: 0; padding: 0.15em 0.6em }
  .courts :global(.game-heading h3) { font-size: 1.4em; line-height: 1.2; white-space: nowrap; overflow: hidden; text-overflow: ellipsis }
  .courts :global(.badge) { font-size: 0.8em }
  .courts :global(.court) { flex: 1 0 7.9em; padding: 0.3em }
  .courts :global(.court .lines) { height: 100%; font-size: max(1.5em, 4.8cqw) }
  .courts :global(.court .half) { grid-template: repeat(2, minmax(0, 1fr)) / minmax(0, 1fr) 20% }
  .courts :global(.court .half + .half) { grid-template-columns: 20% minmax(0, 1fr) }
  .courts :global(.court .box) { padding: 0 }
  .courts :global(.court .seat) { padding-inline: 0.1em; line-height: 1.15 }
  .courts :global(.court .points) { width: 1.7em; height: 1.7em; font-size: 0.9em }
  .courts :global(.game-note) { min-height: 0; overflow: hidden; padding: 0.1em 0.8em; font-size: 0.7em; line-height: 1.25 }
  .courts :global(.game-note p) { display: inline }
  .courts :global(.game-note p + p)::before { content: " · " }
  .four :global(.court .seat) { -webkit-line-clamp: 3 }

  /* Each line of the table is as high as one of 32, or of 16 if that's enough. */
  .ranks { --line: calc((100dvh - 4.6vw - 3.7rem) / 32) }
  .ranks.roomy { --line: calc((100dvh - 4.6vw - 3.7rem) / 16) }
  .ranks :global(table) { width: 100%; table-layout: fixed; font-size: min(1.35em, 0.75 * var(--line)) }
  .ranks :global(.standings :is(th, td)) { height: auto; padding: 0 0.3em; white-space: nowrap }
  .ranks :global(.standings th) { font-size: 0.7vw }
  .ranks :global(.standings td) { height: var(--line); line-height: 1.1 }
  .ranks :global(.standings th:nth-child(1)) { width: 3vw }
  .ranks :global(.standings th:nth-child(3)) { width: 6.2vw }
  .ranks :global(.standings th:nth-child(4)) { width: 5vw }
  .ranks :global(.standings :is(.track, th:nth-child(n + 5), td:nth-child(n + 5))) { display: none }
  .ranks :global(.standings td:nth-child(2)) { display: flex; align-items: center; gap: 0 0.4em }
  .ranks.roomy :global(.standings td:nth-child(2)) { flex-wrap: wrap; align-content: center }
  .ranks :global(.person) { flex: none; max-width: 75%; gap: 0.3em }
  .ranks.roomy :global(.person) { width: 100%; max-width: none }
  .ranks :global(.person a) { overflow: hidden; text-overflow: ellipsis; line-height: 1.25 }
  .ranks :global(.standings .badge) { flex: none; font-size: 0.6em }
  .ranks :global(.standings small) { overflow: hidden; font-size: 0.6em; text-overflow: ellipsis }
}
