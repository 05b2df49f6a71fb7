@import "stet/look";

@palette { color: #35733c; gray: warm }

:root {
  --font-heading: "Iowan Old Style", Palatino, Georgia, "Liberation Serif", serif;
  --radius: 10px;
}

html, body, .game { background: #faf4e8; }

/* The page is as wide as it can be while the whole balcony fits in the window's height. */
.game {
  display: grid;
  grid-template-columns: minmax(0, 1fr) 21rem;
  align-items: start;
  gap: 0.7rem 1.1rem;
  max-width: max(60rem, (100dvh - 10.2rem) * 4 / 3 + 24.1rem);
  margin-inline: auto;
  padding: 0.8rem 1rem 0.4rem;
}

.game > header {
  grid-column: 1 / -1;
  display: flex;
  flex-wrap: wrap;
  align-items: center;
  gap: 0.5rem 0.3rem;
}

.workspace { display: grid; gap: 0.55rem; }

h1 { margin: 0; font-size: clamp(1.3rem, 5vw, 1.8rem); font-style: italic; color: #24512b; }

/* The wall stays in view while a long plan scrolls past it. */
@media (width > 900px) {
  .workspace { position: sticky; top: 0.5rem; }
}

@media (max-width: 900px) {
  .game { grid-template-columns: minmax(0, 1fr); padding-inline: 0.5rem; }
}
