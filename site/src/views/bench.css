/* A screen reader's words are placed from here, so that they scroll with the bench. */
.bench {
  position: relative;
  display: flex;
  flex-direction: column;
  gap: 0.6rem;
  padding: 0.9rem 1rem;
  overflow-y: auto;
  overscroll-behavior-y: contain;
  border-inline-start: 1px solid var(--line);
  background: var(--deep);
}

.bench > :global(*) {
  flex: none;
}

header {
  display: flex;
  align-items: start;
  justify-content: space-between;
}

h1 {
  margin: 0;
  font-size: 1.5rem;
  font-weight: 400;
}

header p {
  margin: 0;
  color: var(--faint);
  font-size: 0.85rem;
}

/* The focus ring is drawn inside a tab, so each has room beside its letters. The row reaches out by
   as much, to keep the first word in line with what's above it. */
.bench :global([role="tablist"]) {
  gap: 0.45rem;
  margin-inline: -0.4rem;
}

.bench :global([role="tab"]) {
  padding-inline: 0.4rem;
}

.paper {
  display: grid;
  grid-template-columns: minmax(0, 1fr);
  gap: 0.5rem;
  margin: 0;
  padding: 0;
}
