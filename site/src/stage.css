.stage {
  display: grid;
  grid-template: auto 1fr / minmax(0, 1fr);
  align-items: start;
  align-self: start;
  overflow: hidden;
  border-radius: 14px;
  background: var(--dusk);
}

canvas {
  grid-area: 1 / 1;
  width: 100%;
  height: auto;
  aspect-ratio: 1000 / 640;
  cursor: crosshair;
  touch-action: none;
  user-select: none;
}
canvas:focus-visible { outline: none }
.stage:has(canvas:focus-visible) { box-shadow: 0 0 0 2px var(--crane) }
canvas.pulling { cursor: grabbing }

[role=status] {
  grid-area: 2 / 1;
  display: grid;
  place-items: center;
  min-height: 3.2rem;
  margin: 0;
  padding: 0.2rem 0.8rem;
  color: var(--paper);
  font-size: clamp(0.85rem, 1.3vw, 1rem);
  line-height: 1.3;
  text-align: center;
}
