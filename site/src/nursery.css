header {
  display: flex;
  flex-wrap: wrap;
  align-items: baseline;
  gap: 0 12px;
}

h2 { font: 700 1.25rem var(--font-heading) }
header p { font-size: 0.82rem }

.shelf {
  display: grid;
  grid-template-columns: repeat(4, minmax(0, 1fr));
  margin: 0;
  padding: 0;
}

.jar {
  display: flex;
  flex-direction: column;
  align-items: center;
  margin: 10px 0 0;
  font-size: 0.82rem;
  text-align: center;
}

/* The jars' edges join up to make one plank. */
.glass {
  position: relative;
  display: grid;
  justify-items: center;
  width: 100%;
  margin-bottom: 4px;
  padding-top: 12px;
  border-bottom: 6px solid #7a5a38;
  border-radius: 0;
}

button.glass {
  cursor: grab;
  user-select: none;
}

canvas {
  display: block;
  width: 68px;
  height: 85px;
  transition: translate 0.15s;
}

button.glass:hover canvas { translate: 0 -3px }
.vacant canvas { opacity: 0.55 }

p {
  color: var(--muted-foreground);
  font-size: 0.78rem;
  line-height: 1.3;
}

/* There's room for a long story, so that the page doesn't jump as a piece gets older. */
.jar-story {
  flex: 1;
  min-height: 3lh;
  margin-bottom: 4px;
  padding: 0 6px;
}

@media (max-width: 720px) {
  .shelf:has(button) { grid-template-columns: repeat(2, minmax(0, 1fr)) }
}
