.bench {
  display: flex;
  flex-direction: column;
  gap: 0.6rem;
  padding: 0.9rem 1rem;
  overflow-y: auto;
  border-inline-start: 1px solid var(--line);
  background: var(--deep);
}

.bench > :global(*) {
  flex: none;
}

header {
  display: flex;
  align-items: start;
  justify-content: space-between;
}

h1 {
  margin: 0;
  font-size: 1.5rem;
  font-weight: 400;
}

header p {
  margin: 0;
  color: var(--faint);
  font-size: 0.85rem;
}

.paper {
  display: grid;
  grid-template-columns: minmax(0, 1fr);
  gap: 0.5rem;
  margin: 0;
  padding: 0;
}

@media (max-width: 760px) {
  .bench {
    border-inline-start: 0;
    border-top: 1px solid var(--line);
  }
}
