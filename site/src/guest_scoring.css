.guest-buttons { padding: 0.5rem 0.8rem 0.8rem; --gap: 0.5rem }
.guest-buttons button { flex: 1 1 8rem; min-height: 2.75rem; white-space: normal; overflow-wrap: anywhere }
form { max-width: none }
