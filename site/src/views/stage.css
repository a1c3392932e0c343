canvas {
  width: 100%;
  height: 100%;
  touch-action: none;
  cursor: crosshair;
}

.clearing {
  pointer-events: none;
}

.over-globe { cursor: pointer }
.holding { cursor: grabbing }
