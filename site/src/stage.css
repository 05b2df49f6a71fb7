canvas {
  display: block;
  width: 100%;
  aspect-ratio: 4 / 3;
  touch-action: none;
  cursor: crosshair;
  border-radius: 14px;
  box-shadow: 0 8px 28px -12px #3d2c1e70;
}

/* A finger on the canvas can't scroll, so it mustn't fill a phone that's held sideways. */
@media (max-width: 900px) {
  canvas { max-width: 120svh; margin-inline: auto; }
}
