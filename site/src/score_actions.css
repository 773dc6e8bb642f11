/* These are large, since they're pressed with a paddle in the other hand. */
.choices { display: grid; grid-auto-columns: minmax(0, 1fr); grid-auto-flow: column; gap: 0.75rem; align-items: end }
.choices button { min-height: 3rem; padding-inline: 0.5rem }
.reported { font-size: 1.1rem }
.score-form { max-width: none; gap: 0.75rem; text-align: center }
.score-fields :global(label) { font-size: 0.875rem }
.score-fields :global(input) { height: 3.5rem; font-size: 1.75rem; font-weight: 800; text-align: center }
