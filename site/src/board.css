.board {
  position: relative;
  isolation: isolate;
  aspect-ratio: 16 / 9;
  user-select: none;
  -webkit-user-select: none;
}

canvas {
  display: block;
  width: 100%;
  height: 100%;
  border-radius: 8px;
}

.handle {
  position: absolute;
  min-width: 0;
  min-height: 0;
  padding: 0;
  border-radius: 4px;
  background: none;
  outline: 1px dashed rgb(255 255 255 / 0.3);
  outline-offset: 1px;
  transition: none;
  cursor: grab;
}

/* However small a thing is, there's enough of it to pick. */
.handle::before {
  content: "";
  position: absolute;
  inset: min(0px, 50% - var(--reach, 7px));
}

.handle:is(:hover, :focus-visible) {
  outline: 2px dashed white;
}

.handle[aria-pressed="true"] {
  outline: 2px solid var(--static);
  box-shadow: 0 0 12px var(--static);
}

@media (pointer: coarse) {
  .board { --reach: 14px; }
}
