.compass {
  display: grid;
  grid-template-columns: auto 1fr;
  align-items: center;
  gap: 1rem;
}

.map {
  position: relative;
  width: 8rem;
  height: 5.6rem;
  margin: 1.1rem 0 1.1rem 1.1rem;
  border: 1px solid var(--line);
  border-radius: 0.6rem;
  background:
    radial-gradient(circle at 0 0, #ff9cb266, transparent 58%),
    radial-gradient(circle at 100% 0, #a5f07866, transparent 58%),
    radial-gradient(circle at 100% 100%, #8fe3ff66, transparent 58%),
    var(--night);
  font-size: 0.7rem;
}

.map span {
  position: absolute;
  white-space: nowrap;
}

.corner {
  color: var(--tone);
  font-weight: 600;
}

.corner.of-granddaughter { inset: auto auto 100% 0 }
.corner.of-daughter { inset: auto 0 100% auto }
.corner.of-swimmer { inset: 100% 0 auto auto }

.marker {
  width: 0.8rem;
  height: 0.8rem;
  translate: -50% 50%;
  border: 2px solid white;
  border-radius: 50%;
  box-shadow: 0 0 0.5rem white;
  transition: left 0.25s linear, bottom 0.25s linear;
}

.axis {
  color: var(--faint);
}

.across {
  inset: 100% auto auto 0;
}

.up {
  inset: 0 100% 0 auto;
  rotate: 180deg;
  writing-mode: vertical-rl;
}

.report {
  align-self: start;
}

h2 {
  margin: 0;
  font: 1.2rem/1.3 var(--font-heading);
}

h2::first-letter {
  text-transform: uppercase;
}

p {
  margin: 0.2rem 0 0;
  font-size: 0.82rem;
  line-height: 1.4;
}

.levels {
  color: var(--faint);
  font-variant-numeric: tabular-nums;
}

.shade,
.light-level { color: var(--lamp) }
.food-level { color: var(--amber) }
.forecast { color: var(--tone, var(--faint)) }
