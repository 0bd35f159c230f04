.notice {
  position: absolute;
  top: 55%;
  left: 50%;
  translate: -50% -50%;
  display: grid;
  gap: 10px;
  width: min(30rem, 90%);
  padding: 20px 24px;
  border-radius: 16px;
  background: rgb(24 20 17 / 0.92);
  box-shadow: 0 10px 40px rgb(0 0 0 / 0.4);
  text-align: center;
  text-wrap: balance;
}

h2 {
  color: var(--ginger);
  font-family: var(--font-heading);
  font-size: 1.8rem;
}

h2, p {
  margin: 0;
}

#news {
  color: var(--static);
  font-weight: bold;
}

footer {
  display: flex;
  justify-content: center;
  gap: 8px;
  margin-top: 6px;
}

/* In a small room the card keeps low, so that she can be seen on the wardrobe. */
@container (max-width: 48rem) {
  .notice {
    top: auto;
    bottom: 8px;
    translate: -50% 0;
    gap: 2px;
    width: min(21rem, 96%);
    padding: 8px 10px 10px;
    font-size: 0.75rem;
  }

  h2 {
    font-size: 1.2rem;
  }
}

/* On a phone that isn't enough, since the room is hardly taller than the card. */
@container (max-width: 48rem) {
  @media (pointer: coarse) {
    .notice { padding: 6px 8px; }
    h2 { font-size: 1.05rem; }
    h2, p { line-height: 1.25; }
    footer { margin-top: 4px; }
  }

  /* Upright, it hangs below the top of the wardrobe, and may reach past the floor. */
  @media (pointer: coarse) and (orientation: portrait) {
    .finish { top: 40%; bottom: auto; }
  }

  /* Sideways, it stands beside the wardrobe, which is in a fifth of the room at one end. */
  @media (pointer: coarse) and (orientation: landscape) {
    .notice { bottom: 50%; translate: -50% 50%; }
    .finish { left: 40%; width: min(21rem, 76%); }
    .on-right { left: 60%; }
  }
}

/* A player's wardrobe may be of any height, so there the card keeps out of her end of the room. */
.finish.beside {
  inset: 50% 6px auto;
  translate: 0 -50%;
  width: auto;
  max-width: 30rem;
  margin-inline: auto;
}

.finish.beside.on-right { left: var(--her-end); }
.finish.beside:not(.on-right) { right: var(--her-end); }

.beside footer {
  flex-wrap: wrap;
}

@container (max-width: 48rem) {
  .finish.beside { max-width: 21rem; }
  .beside footer { gap: 4px; }
  .beside footer :global(button) { min-width: 2.75rem; padding-inline: 6px; font-size: 0.75rem; }
}

@media (max-width: 40rem) and (orientation: portrait) {
  .finish.beside { top: 6px; translate: none; }
}

/* The card waits while she strolls to her cushion. */
@media (prefers-reduced-motion: no-preference) {
  .finish {
    animation: rise 0.4s 0.4s backwards;
  }
}

@keyframes rise {
  from {
    opacity: 0;
    transform: translateY(1rem);
  }
}
