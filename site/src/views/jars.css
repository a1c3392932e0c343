.intake {
  display: flex;
  align-items: center;
  justify-content: space-between;
  gap: 0.6rem;
}

.intake button {
  flex: none;
}

.shelf {
  display: grid;
  grid-template-columns: repeat(3, minmax(0, 1fr));
  row-gap: 0.7rem;
}

.jar {
  display: flex;
  flex-direction: column;
  gap: 0.15rem;
  text-align: center;
}

h2,
.vacancy {
  margin: 0;
  font: 1.1rem/1.3 var(--font-heading);
}

.vacancy {
  color: var(--faint);
  font-style: italic;
}

ul,
li {
  margin: 0;
  padding: 0;
  list-style: none;
}

.figures {
  color: var(--faint);
  font-size: 0.76rem;
  font-variant-numeric: tabular-nums;
  line-height: 1.35;
  white-space: nowrap;
}

.jar button {
  margin-inline: 0.25rem;
  padding-inline: 0;
}
