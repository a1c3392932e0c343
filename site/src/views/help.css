.help {
  width: min(36rem, 100% - 2rem);
  max-width: none;
  background: var(--deep);
}

h2 {
  font: 1.5rem var(--font-heading);
}

b {
  color: var(--tone);
}

li {
  margin: 0.2rem 0;
}

.keys {
  font-size: 0.8rem;
}

@media (min-width: 761px) {
  .keys {
    display: grid;
    grid-auto-flow: column;
    grid-template: repeat(5, auto) / repeat(3, 1fr);
    column-gap: 1.5rem;
  }
}

/* A phone has no use for them, but a narrow or zoomed window may have only a keyboard. */
@media (max-width: 760px) and (hover: none) and (pointer: coarse) {
  .keys {
    display: none;
  }
}
