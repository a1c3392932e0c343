.goals {
  display: grid;
  gap: 0.55rem;
  margin: 0;
  padding: 0;
  list-style: none;
}

li {
  display: grid;
  grid-template-columns: auto 1fr;
  align-items: start;
  gap: 0.6rem;
  margin: 0;
  color: var(--faint);
}

li > :global(svg) {
  margin-top: 0.15rem;
}

h2 {
  margin: 0;
  color: var(--foreground);
  font: 1.02rem/1.3 var(--font-heading);
}

h2 span {
  font-style: italic;
}

.found,
.found h2 {
  color: var(--lamp);
}

.suggestion {
  width: fit-content;
  max-width: calc(100% - 2rem);
  margin: 0 auto;
  padding: 0.3rem 0.9rem;
  border-radius: 1rem;
  background: var(--veil);
  color: var(--lamp);
  font: italic 1.05rem/1.3 var(--font-heading);
  text-align: center;
  pointer-events: none;
}
