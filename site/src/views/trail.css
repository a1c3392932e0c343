.trail {
  position: absolute;
  inset: 1rem 0 auto;
  display: flex;
  align-items: center;
  gap: 0.15rem;
  width: fit-content;
  margin-inline: auto;
  padding: 0.25rem;
  border: 1px solid var(--line);
  border-radius: 2rem;
  background: var(--veil);
  color: var(--faint);
}

button {
  border-radius: 2rem;
  font: 1rem var(--font-heading);
}

button[aria-pressed="true"] {
  background: #5fd39a33;
  color: white;
}

@media (max-width: 760px), (max-height: 520px) {
  .trail {
    position: relative;
    inset: auto;
    grid-area: trail;
    margin-top: 0.5rem;
  }

  button {
    padding-inline: 0.45rem;
    font-size: 0.85rem;
  }
}
