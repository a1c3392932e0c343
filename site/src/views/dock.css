/* The dock goes by the room that it has here, measured in the keeper's size of text. */
.tray {
  container-type: inline-size;
  pointer-events: none;
}

.dock {
  display: flex;
  align-items: center;
  gap: var(--dock-gap, 0.3rem);
  width: fit-content;
  max-width: calc(100% - 1rem);
  margin-inline: auto;
  padding: 0.4rem;
  border: 1px solid var(--line);
  border-radius: 2rem;
  background: var(--veil);
  pointer-events: auto;
}

button {
  flex: none;
  border-radius: 2rem;
}

.dimmer {
  display: flex;
  align-items: center;
  gap: 0.5rem;
  min-width: 0;
  padding-inline: 0.6rem;
  color: var(--lamp);
}

.dimmer input {
  width: 9rem;
  min-width: 0;
  --primary: var(--lamp);
  accent-color: var(--lamp);
}

.feed {
  border-color: transparent;
  background: var(--amber);
  color: #2a1700;
}

.feed:hover {
  background: #ffca78;
}

button[aria-pressed="true"] {
  background: var(--lamp);
  color: #2a1700;
}

@container (max-width: 27rem) {
  .wide-only { display: none }
  .narrow-only { display: inline }
}

/* A touch screen's buttons are large, and here they'd leave the dimmer no room. */
@container (max-width: 25rem) {
  .dock {
    gap: 0;
    max-width: calc(100% - 0.5rem);
  }

  .dimmer {
    gap: 0.3rem;
    padding-inline: 0.3rem;
  }

  .feed {
    padding-inline: 0.5rem;
    font-size: 0.85rem;
  }

  .feed :global(svg) {
    display: none;
  }
}

/* With larger text there's less room still, so only the letters and the icons grow. */
@container (width < 20rem) {
  .dimmer {
    gap: 4px;
    padding-inline: 3px;
  }

  .icon {
    width: 40px;
    min-width: 0;
  }

  .feed {
    padding-inline: 6px;
  }
}
