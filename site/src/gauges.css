.gauges {
  display: grid;
  grid-template-columns: minmax(7.5rem, 3fr) minmax(0, 9fr) minmax(14.5rem, 4fr) 9rem;
  gap: 8px;
  font-variant-numeric: tabular-nums;
}

.gauge {
  display: grid;
  grid-template-columns: minmax(0, 1fr);
  align-content: center;
  gap: 4px;
  padding: 6px 12px 9px;
  border-radius: var(--radius);
  background: var(--panel);
}

p {
  position: relative;
  display: flex;
  align-items: baseline;
  gap: 0.4em;
  margin: 0;
  color: var(--muted-foreground);
  font-size: 0.85rem;
  white-space: nowrap;
}

b {
  color: var(--color, var(--foreground));
  font-size: 1.2em;
}

small {
  margin-left: auto;
  font-size: 1em;
}

/* Her weight is written over its mark on the bar. */
p span {
  position: absolute;
  left: 33%;
  --color: var(--ginger);
}

/* After a very long climb, the word gives way to the figure. */
.time span {
  position: static;
  overflow: hidden;
}

.bar {
  position: relative;
  height: 10px;
  border-radius: 5px;
  background: rgb(0 0 0 / 0.5);
}

i {
  position: absolute;
  inset: 0 auto 0 0;
  border-radius: inherit;
  background: var(--color);
}

.promise {
  background: repeating-linear-gradient(-45deg, var(--color) 0 3px, transparent 3px 7px);
  opacity: 0.5;
}

.mark {
  inset-block: -4px;
  width: 3px;
  background: var(--ginger);
}

.charge, .grip { --color: var(--static); }
.foam { --color: #f4f1e6; }
.holding { --color: #93f0a8; }
.slipping { --color: #ff8080; }

@container (max-width: 62rem) {
  .grip small { display: none; }
  p span { left: auto; right: 0; }
}

@container (max-width: 48rem) {
  .gauges { grid-template-columns: 9fr 19fr 11.5fr 9.5fr; gap: 4px; }
  .gauge { min-width: 0; padding: 3px 8px 7px; }
  p { font-size: 0.68rem; }
  small { display: none; }
}

@media (max-width: 40rem) and (orientation: portrait) {
  .gauges { grid-template-columns: 9fr 11fr 9fr; }
  .grip { grid-area: 2 / 1 / auto / -1; }
  .grip p { font-size: 0.85rem; }
}

/* The smallest phones need smaller figures, to fit a long time and a lot of foam. */
@media (max-width: 24rem) {
  .gauge { padding-inline: 5px; }
  .gauge:not(.grip) b { font-size: 1em; }
}

@container (max-width: 37rem) {
  @media (orientation: landscape) {
    .gauge { padding-inline: 5px; }
    b { font-size: 1em; }
  }
}
