.mixer-card { display: flex; align-items: center; gap: 1rem; padding: 1rem; color: inherit; text-decoration: none }
.mixer-card:hover { border-color: var(--primary) }
.mixer-card > div { flex: 1; min-width: 0 }

.calendar-leaf {
  display: grid;
  place-content: center;
  flex: none;
  width: 3.5rem;
  height: 3.5rem;
  border-radius: var(--radius);
  background: var(--navy);
  color: white;
  font-size: 1.4rem;
  font-weight: 800;
  line-height: 1.1;
  text-align: center;
}

.calendar-leaf small { color: var(--ball); font-size: 0.7rem; letter-spacing: 0.08em; text-transform: uppercase }
