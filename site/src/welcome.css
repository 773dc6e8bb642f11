.welcome { display: grid; align-content: start; min-height: 100dvh }
.pitch, .entry { display: grid; align-content: center; gap: 1.25rem; padding: clamp(1.25rem, 5vw, 4.5rem) }
.welcome p, .welcome ul { margin-block: 0 }

.pitch { background: linear-gradient(150deg, var(--navy) 35%, var(--court)); color: white }
.wordmark { display: flex; align-items: center; gap: 0.6rem; font-size: 1.25rem; font-weight: 800 }
.slogan { font-size: clamp(1.6rem, 4vw, 3.25rem); font-weight: 800; letter-spacing: -0.02em; line-height: 1.1 }
.slogan span { display: block; color: var(--ball) }

.pitch ul { padding: 0; list-style: none }
.pitch li { display: flex; align-items: center; gap: 0.75rem; padding-block: 0.35rem; font-size: 1.1rem }

@media (min-width: 56rem) {
  .welcome { grid-template-columns: 1.1fr 1fr; align-content: stretch }
}
