.guest-details { margin-block: 0.25rem; font-size: 0.875rem; --gap: 0.25rem 0.75rem }

/* These dialogs are drawn inside a table's cell. */
form { text-align: start; white-space: normal }
