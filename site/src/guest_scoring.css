.guest-buttons { display: grid; grid-template-columns: repeat(2, minmax(0, 1fr)); gap: 0.5rem; align-items: start; padding: 0.5rem 0.8rem 0.8rem }
.guest-buttons .stack { --gap: 0.5rem }
.guest-buttons button { width: 100%; min-height: 2.75rem; white-space: normal; overflow-wrap: anywhere }
form { max-width: none }
