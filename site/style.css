@import "stet/look";

/* The colors are those of a hard court: a blue surface, a green surround and a yellow ball. */
@palette { color: #1d5fbf }

:root {
  --radius: 0.75rem;
  --font-size: 16px;
  --ball: #d9f03c;
  --navy: #12305c;
  --court: #1f5cb0;
  --kitchen: #5b9be0;
  --surround: #2c7a5b;
}

h1 { font-weight: 800; letter-spacing: -0.02em }
h1, h2, h3, p { overflow-wrap: anywhere }
.brand { margin-inline-start: 0; font-weight: 800 }
.account-link { text-decoration: none }
.eyebrow { font-size: 0.8rem; font-weight: 700; letter-spacing: 0.08em; text-transform: uppercase }

/* Signing in */
.sign-in { width: 100%; max-width: 24rem; margin-inline: auto }
.signed-out { visibility: hidden }
.sign-in-again { width: 26rem; border: 0; background: none; box-shadow: none }
.sign-in-again[open] { display: grid; gap: 1rem }
.sign-in-again > .row { order: -1 }
.sign-in-again::backdrop { background: var(--background) }
fieldset[name=code] { display: contents }

/* What a mixer's screens share */
.with-aside { display: grid; grid-template-columns: minmax(0, 1fr); gap: 1.5rem; align-items: start }
.games { display: grid; grid-template-columns: repeat(auto-fill, minmax(min(19rem, 100%), 1fr)); gap: 1rem; align-items: start }
.bench { max-width: none; padding: 0.75rem 1rem; border-radius: var(--radius); background: var(--muted) }
.person { display: inline-flex; align-items: center; gap: 0.5rem; font-weight: 600 }
td.wrap { min-width: 0 }
.badge.you { background: var(--ball); color: var(--navy) }

.banner {
  display: flex;
  flex-wrap: wrap;
  align-items: center;
  justify-content: space-between;
  gap: 1rem;
  padding: 1.25rem 1.5rem;
  border-radius: 1rem;
  background: linear-gradient(120deg, var(--navy) 40%, var(--court));
  color: white;
}

.banner :is(h2, p) { margin-block: 0.2rem }
.banner h2 { font-size: clamp(1.6rem, 5vw, 2.25rem); font-weight: 800; line-height: 1.2 }
.banner.final { background: linear-gradient(120deg, var(--ball), #f6e05e); color: var(--navy) }
.banner.final :is(.eyebrow, .trophy) { color: inherit }
.banner .trophy { width: 4rem; height: 4rem; color: var(--ball) }
.banner .eyebrow { color: var(--ball) }

/* A badge goes under a long name, so that it doesn't push a table's last column off a phone. */
@media (max-width: 36rem) {
  .person { flex-wrap: wrap; row-gap: 0 }
}

@media (min-width: 56rem) {
  .with-aside { grid-template-columns: minmax(0, 1fr) 20rem }
}
