@import "stet/look";

@palette { color: #f29b45; gray: warm }

:root {
  --radius: 10px;
  --font-sans: ui-rounded, "Trebuchet MS", system-ui, sans-serif;
  --font-heading: "Iowan Old Style", Georgia, "Liberation Serif", serif;
  --panel: #27231e;
  --static: #8be9ff;
  --ginger: #f6a44f;
}

/* The page is as wide as it can be with the whole room still in the window. */
main {
  display: grid;
  gap: 10px;
  width: min(100%, max(44rem, (100dvh - 12.5rem) * 16 / 9));
  margin-inline: auto;
  padding: 10px 12px;
}

.masthead {
  display: flex;
  align-items: center;
  gap: 0 16px;
  white-space: nowrap;
}

.masthead :is(h1, p) {
  margin: 0;
}

h1 em {
  color: var(--static);
  text-shadow: 0 0 14px rgb(139 233 255 / 0.6);
}

#room {
  color: var(--muted-foreground);
}

.toolbar {
  display: flex;
  margin-left: auto;
}
