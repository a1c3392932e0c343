.trail {
  display: flex;
  align-items: center;
  gap: 0.15rem;
  width: fit-content;
  max-width: calc(100% - 4px);
  margin-inline: auto;
  padding: 0.25rem;
  border: 1px solid var(--line);
  border-radius: 2rem;
  background: var(--veil);
  color: var(--faint);
}

/* If there's no room for long names, they're set a little smaller, and then give up their padding. */
button {
  flex: 0 1 auto;
  min-width: 0;
  border-radius: 2rem;
  font: clamp(0.85rem, 4.25cqw, 1rem) var(--font-heading);
}

button[aria-pressed="true"] {
  background: #5fd39a33;
  color: white;
}
