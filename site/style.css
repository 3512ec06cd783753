@import "stet/look";

@palette { color: #f2a65a }

:root {
  --font-heading: "Iowan Old Style", "Palatino Linotype", Palatino, Georgia, serif;
  --radius: 10px;
}

/* The page is a dim room with a lit tank in it, whatever the device prefers. */
.dark {
  --background: #081a24;
  --card: #0f2a38;
  --popover: #133343;
  --muted: #163a4b;
  --accent: #1b4558;
  --secondary: #163a4b;
  --border: #21485a;
  --foreground: #edf5f3;
  --muted-foreground: #a3c0c7;
}

.game {
  margin: 0 auto;
  padding: 0 20px 20px;
}

.game > main {
  display: grid;
  grid-template-columns: minmax(0, 1fr) 380px;
  gap: 16px;
  align-items: start;
}

.masthead {
  display: flex;
  flex-wrap: wrap;
  align-items: center;
  gap: 8px 16px;
  padding: 12px 0;
}

.masthead h1 {
  margin-right: auto;
  color: #ffe3b8;
  font-size: 1.6rem;
}

.stage, .sidebar {
  display: grid;
  grid-template-columns: minmax(0, 1fr);
  align-items: start;
  gap: 10px;
}

.panel {
  padding: 10px 14px 12px;
  border: 1px solid var(--border);
  border-radius: 14px;
  background: var(--card);
}

.panel > header {
  display: flex;
  align-items: center;
  justify-content: space-between;
  gap: 12px;
}

/* A question keeps the look's own margin, without which it runs into the line under it. */
.game :is(h1, h2, h3):where(:not(.confirm *)) { margin-block: 0 }
.panel h2 { font: 700 1.25rem var(--font-heading) }

/* In a short window the tank shrinks, so that the clippings under it stay in view. */
@media (min-width: 1101px) {
  .game { max-width: clamp(1200px, 200dvh - 220px, 1560px) }
}

@media (max-width: 1100px) {
  .game { padding: 0 10px 20px }
  .game > main { grid-template-columns: minmax(0, 1fr) }
  .sidebar { grid-template-columns: repeat(auto-fit, minmax(min(340px, 100%), 1fr)) }

  /* A cutting can make the nursery taller, which mustn't push its button off the screen. */
  .stage:has(+ .sidebar .cutting-button:focus) { overflow-anchor: none }
}

@media (max-width: 720px) {
  .masthead { gap: 8px }

  .masthead h1 {
    flex: 1;
    font-size: 1.2rem;
  }
}
