.editor {
  display: grid;
  grid-template-columns: minmax(0, 1fr);
  gap: 8px 12px;
}

header {
  display: flex;
  align-items: center;
  gap: 4px;
  grid-column: 1 / -1;
}

header input {
  flex: 1;
  min-width: 0;
  font-family: var(--font-heading);
  font-size: 1.1rem;
}

.view p {
  margin: 4px 4px 0;
}

#hint {
  font-size: 0.95rem;
}

.facts {
  display: flex;
  flex-wrap: wrap;
  gap: 0 14px;
  color: var(--muted-foreground);
  font-size: 0.8rem;
}

#best {
  margin-right: auto;
}

.refused {
  color: #ff9a8a;
}

.tools {
  display: grid;
  grid-template-columns: minmax(0, 1fr);
  align-content: start;
  gap: 8px;
}

.palette {
  display: grid;
  grid-template-columns: repeat(4, minmax(0, 1fr));
  gap: 4px;
}

.palette button {
  flex-direction: column;
  gap: 2px;
  height: auto;
  padding: 6px 0 4px;
  font-size: 0.68rem;
}

.palette :global(svg) {
  color: var(--ginger);
  font-size: 1.25rem;
}

@media (orientation: portrait) {
  /* There's always room for two lines, so that the buttons don't move under a thumb. */
  #hint { min-height: 2lh; font-size: 0.85rem; line-height: 1.2; }
}

/* The name has a line of its own. */
@media (max-width: 32rem) and (orientation: portrait) {
  header { flex-wrap: wrap; justify-content: space-between; }
  header input { flex-basis: 100%; order: -1; }
}

/* The tools stand beside the room, and scroll by themselves, so that it stays in view. */
@media (orientation: landscape) {
  .editor {
    grid-template-columns: minmax(0, calc((100dvh - 8.5rem) * 16 / 9)) 17.5rem;
    justify-content: center;
  }

  .tools { max-height: calc(100dvh - 5rem); overflow-y: auto; padding: 2px; }
}

@media (orientation: landscape) and (max-height: 32rem) {
  .editor { grid-template-columns: minmax(0, calc((100dvh - 6.5rem) * 16 / 9)) 16rem; row-gap: 4px; }
  .tools { max-height: calc(100dvh - 3.25rem); }
  #hint, .facts { font-size: 0.72rem; line-height: 1.1; }
}
