.picker {
  width: min(60rem, 94vw);
  max-width: none;
}

.rooms {
  display: grid;
  grid-template-columns: repeat(auto-fill, minmax(15rem, 1fr));
  gap: 10px;
  margin-block: 12px;
}

header {
  display: flex;
  align-items: center;
  justify-content: space-between;
}

.tile {
  display: grid;
  grid-template: 1fr auto / minmax(0, 1fr);
}

.actions {
  display: flex;
  flex-wrap: wrap;
  justify-content: space-between;
}

.actions button {
  gap: 3px;
  padding-inline: 4px;
  font-size: 0.75rem;
}

strong {
  overflow-wrap: anywhere;
  white-space: pre-wrap;
}

.plain {
  display: grid;
  align-content: start;
  gap: 2px;
  padding: 4px;
  border-radius: var(--radius);
  text-align: left;
  white-space: normal;
}

canvas {
  width: 100%;
  margin-bottom: 4px;
  border: 2px solid transparent;
  border-radius: var(--radius);
}

:is(.plain:hover, [aria-current="true"]) canvas {
  border-color: var(--ginger);
}

small {
  color: var(--muted-foreground);
}

.best {
  color: var(--static);
}
