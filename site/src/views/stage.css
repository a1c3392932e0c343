canvas {
  position: absolute;
  inset: 0;
  width: 100%;
  height: 100%;
  touch-action: none;
  cursor: crosshair;
}

.over-globe { cursor: pointer }
.holding { cursor: grabbing }
