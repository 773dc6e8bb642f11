.draw-bar { padding: 1rem; --gap: 0.5rem }
.draw-bar .summary { flex: 99 1 14rem }
.draw-bar .eyebrow { color: var(--primary-text) }
.draw-bar button { flex-grow: 1; min-height: 2.75rem; padding-inline: 0.6rem }

.line { margin: 0 -0.5rem; padding: 0; list-style: none }
.line li { display: flex; align-items: center; gap: 0.5rem; margin: 0; padding: 0.3rem 0.5rem; border-radius: 0.5rem }
.line .mine { background: var(--muted); font-weight: 700 }
.line .name { flex: 1; overflow: hidden; text-overflow: ellipsis; white-space: nowrap }
.line .badge { justify-content: center; min-width: 3.75rem }
