.intake {
  display: flex;
  align-items: center;
  justify-content: space-between;
  gap: 0.6rem;
}

.intake button {
  flex: none;
}

/* An unfolded jar's list goes under its row, and the jars after it keep their places. */
.shelf {
  display: grid;
  grid-auto-flow: dense;
  grid-template-columns: repeat(3, minmax(0, 1fr));
  row-gap: 0.7rem;
}

.jar {
  display: flex;
  flex-direction: column;
  gap: 0.15rem;
  text-align: center;
}

.stand {
  position: relative;
  margin-bottom: 0.3rem;
  padding: 1.1rem 0.3rem 0.6rem;
  background: linear-gradient(#8a6238, #6b4826 30%, #432b15) bottom / 100% 0.6rem no-repeat;
  box-shadow: 0 0.35rem 0.35rem -0.25rem #000a;
}

.plate {
  position: absolute;
  bottom: -0.1rem;
  left: calc(50% - 0.6rem);
  width: 1.2rem;
  border-radius: 0.15rem;
  background: #d8b86e;
  color: #2a1700;
  font: 700 0.62rem/0.8rem var(--font-heading);
}

.glass {
  --edge: #aae6e240;
  position: relative;
  display: grid;
  align-items: end;
  max-width: 7.5rem;
  aspect-ratio: 1 / 1.08;
  margin-inline: auto;
  border: 1.5px solid var(--edge);
  border-radius: 30% 30% 16% 16% / 22% 22% 14% 14%;
  background:
    radial-gradient(3% 26% at 9% 48%, #ffffff38, transparent),
    linear-gradient(90deg, #aae6e214, transparent 25% 75%, #aae6e214),
    var(--water, none);
}

/* The neck, and a full jar's cork. */
.glass::before,
.glass:has(canvas)::after {
  content: "";
  position: absolute;
  inset: auto 25% 100%;
  height: 0.45rem;
  border: 1.5px solid var(--edge);
  border-radius: 0.2rem;
}

.glass:has(canvas) {
  --edge: #aae6e290;
  --water: linear-gradient(transparent 9%, #aae6e270 9% 10.5%, #0b4452 10.5%, #04202a);
  box-shadow: 0 0 1rem #40d69630;
}

.glass:has(canvas)::after {
  inset: auto 29% calc(100% + 0.45rem);
  border: none;
  border-radius: 0.2rem 0.2rem 0 0;
  background: linear-gradient(90deg, #8f6539, #cfa46c 35%, #87592f);
}

canvas {
  display: block;
  width: 100%;
  height: auto;
}

h2,
.vacancy {
  margin: 0;
  font: 1.1rem/1.3 var(--font-heading);
}

.vacancy {
  color: var(--faint);
  font-style: italic;
}

ul,
li {
  margin: 0;
  padding: 0;
  list-style: none;
}

.figures {
  margin-bottom: 0.2rem;
  color: var(--faint);
  font-size: 0.76rem;
  font-variant-numeric: tabular-nums;
  line-height: 1.35;
  white-space: nowrap;
}

.jar button {
  margin-inline: 0.25rem;
  padding-inline: 0;
}

.jar .ghost {
  color: var(--faint);
}

.jar [aria-expanded="true"] {
  background: var(--glass);
  color: var(--foreground);
}

.best {
  color: var(--tone);
  font-weight: 600;
}

.star {
  width: 0.9em;
  height: 0.9em;
  fill: currentColor;
  vertical-align: -0.08em;
}

.best .star {
  margin-inline-end: 0.2em;
}

.brood {
  grid-column: 1 / -1;
  padding: 0.6rem 0.75rem;
  border: 1px solid var(--line);
  border-radius: 0.9rem;
  background: var(--glass);
}

h3 {
  margin: 0;
  color: var(--lamp);
  font: italic 1rem var(--font-heading);
}

.daughter {
  margin: 0.5rem 0 0.1rem;
  font: 1rem var(--font-heading);
}

.granddaughters {
  display: grid;
  grid-template-columns: repeat(auto-fill, minmax(6.6rem, 1fr));
  column-gap: 0.4rem;
  padding-inline-start: 0.6rem;
  border-inline-start: 2px solid var(--line);
  font-size: 0.8rem;
}

.traits {
  color: var(--faint);
  font: 0.76rem var(--font-sans);
  white-space: nowrap;
}
