.join-code {
  padding: 0.75rem;
  border-radius: var(--radius);
  background: var(--navy);
  color: var(--ball);
  font: 800 1.6rem ui-monospace, monospace;
  letter-spacing: 0.1em;
  text-align: center;
}
