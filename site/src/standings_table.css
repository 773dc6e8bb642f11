.standings { container-type: inline-size }
.standings :global(th:first-child) { width: 3rem }
.place { font-weight: 800 }
.crown { display: inline-flex; color: light-dark(#a16207, var(--ball)) }
.short, .owes { display: block }
.owes { color: light-dark(#9a3412, #fdba74); font-weight: 600; white-space: nowrap }

.average { display: inline-flex; align-items: center; gap: 0.75rem }
.average strong { min-width: 3.4em }
.track { position: relative; width: 18cqw; height: 0.6rem; border-radius: 1rem; background: var(--muted) }
.bar { position: absolute; inset: 0 auto 0 50%; border-radius: 0 1rem 1rem 0; background: var(--surround) }
.bar.behind { inset: 0 50% 0 auto; border-radius: 1rem 0 0 1rem; background: #d9775b }

/* A phone has room for the place, the name, the average and the record. */
@container (max-width: 36rem) {
  .track, .standings :global(:is(th, td):nth-child(n + 5)) { display: none }
  .standings :global(:is(th, td)) { padding-inline: 0.4rem }
}
