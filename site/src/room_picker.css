.picker {
  width: min(60rem, 94vw);
  max-width: none;
}

.rooms {
  display: grid;
  grid-template-columns: repeat(auto-fill, minmax(15rem, 1fr));
  gap: 10px;
  margin-block: 12px;
}

.rooms button {
  display: grid;
  align-content: start;
  gap: 2px;
  padding: 4px;
  border-radius: var(--radius);
  text-align: left;
  white-space: normal;
}

canvas {
  width: 100%;
  margin-bottom: 4px;
  border: 2px solid transparent;
  border-radius: var(--radius);
}

:is(button:hover, [aria-current="true"]) canvas {
  border-color: var(--ginger);
}

small {
  color: var(--muted-foreground);
}

.best {
  color: var(--static);
}
