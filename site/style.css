@import "stet/look";

@palette { color: #f29b45; gray: warm }

:root {
  --radius: 10px;
  --font-sans: ui-rounded, "Trebuchet MS", system-ui, sans-serif;
  --font-heading: "Iowan Old Style", Georgia, "Liberation Serif", serif;
  --around-room: 10.5rem;
  --beside-room: 0px;
  --widest-room: min((100dvh - var(--around-room)) * 16 / 9, 100vw - 2 * var(--beside-room));
  --panel: #27231e;
  --static: #8be9ff;
  --ginger: #f6a44f;
}

/* The page is as wide as it can be with the whole room still in the window. */
main {
  display: grid;
  gap: 10px;
  grid-template-columns: minmax(0, 1fr);
  container-type: inline-size;
  width: min(100%, max(34rem, (100dvh - var(--around-room)) * 16 / 9));
  margin-inline: auto;
  padding: 10px 12px;
}

main.editing {
  width: 100%;
}

/* They keep off the pads. */
.toasts {
  --toasts-inset: 3.5rem 1rem auto auto;
}

.masthead {
  display: flex;
  align-items: center;
  gap: 0 16px;
}

.masthead :is(h1, p) {
  margin: 0;
  white-space: nowrap;
}

h1 em {
  color: var(--static);
  text-shadow: 0 0 14px rgb(139 233 255 / 0.6);
}

#room {
  color: var(--muted-foreground);
}

.names {
  display: grid;
  min-width: 0;
}

#to-beat {
  color: var(--static);
}

.names:has(#to-beat) {
  font-size: 0.8rem;
  line-height: 1.2;
}

/* A name is shown as it was typed, on one line. */
.custom #room {
  max-height: 1lh;
  overflow: hidden;
  text-overflow: ellipsis;
  white-space: pre;
}

.room-buttons {
  display: flex;
  gap: 4px;
}

.room-buttons:empty {
  display: none;
}

.toolbar {
  display: flex;
  margin-left: auto;
}

@media (pointer: coarse) {
  :root { --around-room: 18rem; }
}

@container (max-width: 48rem) {
  .masthead h1 { font-size: 1.15rem; }
  #room { font-size: 0.8rem; }

  /* A player's room needs the title's place for its buttons. */
  .custom { column-gap: 8px; }
  .custom h1 { display: none; }
  .room-buttons button { min-width: 2.75rem; padding-inline: 8px; font-size: 0.8rem; }
}

@media (max-width: 40rem) and (orientation: portrait) {
  .masthead { display: grid; column-gap: 0; }
  .toolbar { grid-area: 1 / 2 / 3; }
  .toasts { --toasts-inset: 7rem 1rem auto auto; }
  main:has(.custom) { --name-line: 1rem; }
  .custom { grid-template-columns: minmax(0, 1fr) auto; }
  .custom .names { display: flex; justify-content: space-between; gap: 8px; grid-area: 1 / 1 / auto / 3; }
  .custom .toolbar { grid-area: 2 / 2; }
}

@media (max-width: 22rem) {
  .toolbar button { width: 2.25rem; min-width: 0; }
}

@media (orientation: landscape) and (max-height: 32rem) {
  :root { --around-room: 6rem; }
  main { gap: 4px; padding-block: 0; }
}

/* The pads have a strip on each side of the room, and the advice has the screen's last line. */
@media (orientation: landscape) and (max-height: 32rem) and (pointer: coarse) {
  :root { --beside-room: 108px; }
  main { min-height: 100dvh; grid-template-rows: auto auto 1fr; }
}
