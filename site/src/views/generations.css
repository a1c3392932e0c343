.generation {
  display: grid;
  gap: 0.5rem;
  padding: 0.65rem 0.75rem 0.75rem;
  border: 1px solid var(--line);
  border-radius: 0.9rem;
  background: var(--glass);
}

header {
  display: flex;
  flex-wrap: wrap;
  align-items: center;
  justify-content: space-between;
  gap: 0.3rem;
}

h2 {
  margin: 0;
  font: 1.2rem/1.2 var(--font-heading);
}

.role {
  color: var(--faint);
  font-style: italic;
}

dl {
  display: grid;
  grid-template-columns: repeat(3, 1fr);
  gap: 0.35rem;
  margin: 0;
}

dd {
  margin: 0;
}

.trait {
  display: grid;
  gap: 0.15rem;
  padding: 0.4rem 0.5rem;
  border: 1px solid transparent;
  border-radius: 0.55rem;
  font-size: 0.72rem;
  line-height: 1.25;
  color: var(--faint);
}

dt {
  display: flex;
  align-items: center;
  gap: 0.3em;
  color: inherit;
  font-size: inherit;
}

.amount {
  color: var(--foreground);
  font-size: 0.9rem;
  font-weight: 600;
  font-variant-numeric: tabular-nums;
  white-space: nowrap;
}

.forming {
  border-color: color-mix(in srgb, var(--tone) 55%, transparent);
  background: color-mix(in srgb, var(--tone) 11%, transparent);
  color: var(--tone);
}

.fixed .bar span {
  opacity: 0.5;
}

.later .amount {
  color: var(--faint);
  font-weight: 400;
}

.bar {
  height: 4px;
  margin-block: 0.1rem;
  overflow: hidden;
  border-radius: 2px;
  background: var(--line);
}

.bar span {
  display: block;
  height: 100%;
  background: var(--tone, var(--lamp));
}

.room p {
  margin: 0 0 0.3rem;
  color: var(--faint);
  font-size: 0.78rem;
}

.room strong {
  color: var(--lamp);
  font-variant-numeric: tabular-nums;
}

.gauge {
  position: relative;
}

.notch {
  position: absolute;
  inset-block: -4px;
  width: 3px;
  border-radius: 2px;
  background: var(--amber);
  box-shadow: 0 0 0 1px var(--glass);
  translate: -50%;
}

.mark-choice {
  display: flex;
  align-items: center;
  justify-content: space-between;
  gap: 0.5rem;
}

#mark-label {
  color: var(--faint);
  font-size: 0.78rem;
}
