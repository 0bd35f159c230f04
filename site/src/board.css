.board {
  position: relative;
  isolation: isolate;
  aspect-ratio: 16 / 9;
  user-select: none;
  -webkit-user-select: none;
}

canvas {
  display: block;
  width: 100%;
  height: 100%;
  border-radius: 8px;
}

.handle {
  position: absolute;
  min-width: 0;
  min-height: 0;
  padding: 0;
  border-radius: 4px;
  background: none;
  outline: 1px dashed rgb(255 255 255 / 0.3);
  outline-offset: 1px;
  transition: none;
  cursor: grab;
  touch-action: none;
}

/* However small a thing is, there's enough of it to pick. */
.handle::before {
  content: "";
  position: absolute;
  inset: min(0px, 50% - var(--reach, 7px));
}

.handle:is(:hover, :focus-visible) {
  outline: 2px dashed white;
}

.handle[aria-pressed="true"] {
  outline: 2px solid var(--static);
  box-shadow: 0 0 12px var(--static);
}

/* It stands just outside the thing, so as not to cover a small one. */
.edge {
  position: absolute;
  z-index: 1000000;
  width: 10px;
  height: 24px;
  translate: 2px -50%;
  border-radius: 0 6px 6px 0;
  background: var(--static);
  cursor: ew-resize;
  touch-action: none;
}

@media (pointer: coarse) {
  .board { --reach: 14px; }
  .edge::before { content: ""; position: absolute; inset: -8px 0 -8px -4px; }
}
