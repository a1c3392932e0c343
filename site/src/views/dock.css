.dock {
  position: absolute;
  inset: auto 0 1rem;
  display: flex;
  align-items: center;
  gap: 0.3rem;
  width: fit-content;
  max-width: calc(100% - 1rem);
  margin-inline: auto;
  padding: 0.4rem;
  border: 1px solid var(--line);
  border-radius: 2rem;
  background: var(--veil);
}

button {
  flex: none;
  border-radius: 2rem;
}

.dimmer {
  display: flex;
  align-items: center;
  gap: 0.5rem;
  min-width: 0;
  padding-inline: 0.6rem;
  color: var(--lamp);
}

.dimmer input {
  width: 9rem;
  min-width: 0;
  --primary: var(--lamp);
  accent-color: var(--lamp);
}

.feed {
  border-color: transparent;
  background: var(--amber);
  color: #2a1700;
}

.feed:hover {
  background: #ffca78;
}

button[aria-pressed="true"] {
  background: var(--lamp);
  color: #2a1700;
}

@media (max-width: 760px), (max-height: 520px) {
  .dock {
    bottom: 0.5rem;
    gap: 0.1rem;
    padding: 0.3rem;
  }
}
