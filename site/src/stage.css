/* At her roundest, on a wardrobe that's as far out as it goes, she's within 270 units of the wall. */
.stage {
  --her-end: calc(100% * 270 / 1280);
  position: relative;
  aspect-ratio: 16 / 9;
  overflow: hidden;
  border-radius: 14px;
  box-shadow: 0 12px 40px rgb(0 0 0 / 0.45);
}

canvas {
  position: absolute;
  inset: 0;
  width: 100%;
  height: 100%;
  object-fit: cover;
  object-position: inherit;
}

/* It has the color of the glow on top of the wardrobe. */
.arrow {
  position: absolute;
  display: grid;
  place-items: center;
  width: 2.25rem;
  height: 2.25rem;
  translate: 0 -50%;
  border-radius: 50%;
  background: #f0c469;
  box-shadow: 0 0 16px #ffdc82;
  color: #27190c;
  font-size: 1.4rem;
  opacity: 0.9;
}

.above { translate: 0 -100%; }
.left { left: 6px; }
.right { right: 6px; }

/* On a phone, the finish card may reach past the floor. */
@media (pointer: coarse) {
  .stage { overflow: visible; }
  canvas { border-radius: inherit; }
}

/* So may a player's room's, in any small window. */
.stage:has(:global(.beside)) { overflow: visible; }
.stage:has(:global(.beside)) canvas { border-radius: inherit; }

@media (max-width: 40rem) and (orientation: portrait) {
  .stage {
    --tallest: max(57vw, 100dvh - 21rem - var(--name-line, 0rem));
    --her-end: calc(min(100cqw, var(--tallest)) * 270 / 720);
    width: 100%;
    max-height: var(--tallest);
    aspect-ratio: 1;
  }
}

/* The gauges stop the page from getting any narrower, so the room has to shrink by itself. */
@media (orientation: landscape) {
  .stage {
    width: min(100%, var(--widest-room));
    margin-inline: auto;
  }
}
