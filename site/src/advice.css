.advice {
  display: flex;
  justify-content: space-between;
  gap: 16px;
  padding-inline: 4px;
  font-size: 1.05rem;
}

.advice p {
  margin: 0;
}

.keys {
  color: var(--muted-foreground);
  white-space: nowrap;
}

.keys kbd {
  margin-left: 4px;
  color: var(--foreground);
}

.help {
  width: min(38rem, 94vw);
  max-width: none;
}

.help :is(p, ul) {
  margin-block: 10px;
}

.help b {
  color: var(--ginger);
}

@media (pointer: coarse), (max-width: 56rem) {
  .keys { display: none; }

  /* There's always room for two lines, so that the pads don't move under a thumb. */
  .advice { min-height: 2lh; font-size: 0.9rem; line-height: 1.25rem; }
}

@media (orientation: landscape) and (max-height: 32rem) {
  /* There's no room below, so the advice lies on the floorboards. */
  .advice {
    position: relative;
    justify-content: center;
    min-height: 0;
    margin-top: -1.3rem;
    font-size: 0.72rem;
    line-height: 1rem;
    text-shadow: 0 0 3px black;
  }
}

/* On a phone, the finish card needs the advice's place. */
@container (max-width: 48rem) {
  @media (pointer: coarse) {
    .finished { visibility: hidden; }
  }

  /* In a player's room, it does with a mouse too. */
  :global(.custom) ~ .finished { visibility: hidden; }
}
