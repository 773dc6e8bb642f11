.attendance button { min-height: 2.25rem; padding-inline: 0.6rem }
.is-present[aria-pressed=true] { background: var(--ball); color: var(--navy); font-weight: 700 }
