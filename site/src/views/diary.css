.diary {
  max-height: max(16rem, 100dvh - 17rem);
  font-size: 0.82rem;
  --background: var(--deep);
  --row-background: var(--deep);
}

.diary :global(:is(th, td)) {
  padding-inline: 0.3rem;
}
