.pads {
  display: none;
  grid-template-columns: 3fr 2fr;
  gap: 16px;
  touch-action: none;
  user-select: none;
  -webkit-user-select: none;
}

.pad {
  display: flex;
  gap: 2px;
  height: 5.5rem;
  overflow: hidden;
  border-radius: 20px;
}

span {
  display: grid;
  flex: 1;
  place-items: center;
  background: #3a332b;
  font-size: 1.4rem;
  font-weight: bold;
}

.down {
  background: var(--ginger);
  color: #27190c;
}

@media (pointer: coarse) {
  .pads {
    display: grid;
  }
}

/* On a phone that's on its side, the pads go on either side of the room. */
@media (orientation: landscape) and (max-height: 32rem) {
  .pads {
    --widest-pad: calc((100vw - var(--widest-room)) / 2 - 12px);
    position: fixed;
    /* Older browsers measure these from <main>, since it's a container, and not from the screen. */
    inset: auto calc(50% - 50vw + 6px) 1.5rem;
    grid-template-columns: min(8.5rem, var(--widest-pad)) min(7rem, var(--widest-pad));
    justify-content: space-between;
    opacity: 0.8;
    pointer-events: none;
  }

  .pad {
    pointer-events: auto;
  }
}
