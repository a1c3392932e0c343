.family {
  max-height: max(16rem, 100dvh - 22.5rem);
  font-size: 0.85rem;
}

.traits {
  margin-inline-start: auto;
  color: var(--faint);
  font-size: 0.78rem;
  font-variant-numeric: tabular-nums;
  white-space: nowrap;
}

button {
  justify-self: start;
}
