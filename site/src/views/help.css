.help {
  width: min(36rem, 100% - 2rem);
  max-width: none;
  background: var(--deep);
}

h2 {
  font: 1.5rem var(--font-heading);
}

b {
  color: var(--tone);
}

li {
  margin: 0.2rem 0;
}

.keys {
  font-size: 0.8rem;
}
