canvas {
  position: absolute;
  inset: 0;
  width: 100%;
  height: 100%;
  touch-action: none;
  cursor: crosshair;
}

.clearing {
  position: absolute;
  inset: 0;
  pointer-events: none;
}

@media (max-width: 760px), (max-height: 520px) {
  canvas { grid-area: picture }
  .clearing { grid-area: clearing }
}

.over-globe { cursor: pointer }
.holding { cursor: grabbing }
