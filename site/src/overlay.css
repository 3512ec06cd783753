/* It looks like a scrapbook's paper. */
.overlay {
  --background: #f7eedb;
  --card: #fffdf7;
  --popover: #f7eedb;
  --muted: #eee1c6;
  --accent: #eadab8;
  --secondary: #eee1c6;
  --border: #d9c7a2;
  --foreground: #35281c;
  --muted-foreground: #6b5a45;
  width: min(600px, 100vw - 16px);
  max-width: none;
  background: var(--background);
  color: var(--foreground);
}

.overlay.is-wide {
  width: min(1040px, 100vw - 16px);
  height: min(760px, 100dvh - 32px);
  max-height: none;
  align-content: start;
}

header {
  display: flex;
  align-items: center;
  justify-content: space-between;
}

h2 { font: 700 1.7rem var(--font-heading) }
