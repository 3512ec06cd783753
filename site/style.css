@import "stet/look";

@palette { color: #f2a65a }

:root {
  --font-heading: "Iowan Old Style", "Palatino Linotype", Palatino, Georgia, serif;
  --radius: 10px;
}

/* The page is a dim room with a lit tank in it, whatever the device prefers. */
:root, .dark {
  --background: #081a24;
  --card: #0f2a38;
  --popover: #133343;
  --muted: #163a4b;
  --accent: #1b4558;
  --secondary: #163a4b;
  --border: #21485a;
  --foreground: #edf5f3;
  --muted-foreground: #a3c0c7;
}

.game {
  max-width: 1560px;
  margin: 0 auto;
  padding: 0 20px 20px;
}

.game > main {
  display: grid;
  grid-template-columns: minmax(0, 1fr) 380px;
  gap: 16px;
  align-items: start;
}

.masthead {
  display: flex;
  flex-wrap: wrap;
  align-items: center;
  gap: 8px 16px;
  padding: 12px 0;
}

.masthead h1 {
  margin-right: auto;
  color: #ffe3b8;
  font-size: 1.6rem;
}

.stage {
  display: grid;
  gap: 10px;
}
