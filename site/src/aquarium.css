figure {
  position: relative;
  margin: 0;
  overflow: hidden;
  border: 1px solid var(--border);
  border-radius: 14px;
  background: var(--card);
}

canvas {
  display: block;
  width: 100%;
  aspect-ratio: 2;
}

.lamp-rail {
  position: absolute;
  inset: 0 0 auto;
  aspect-ratio: 14;
  cursor: ew-resize;
  touch-action: none;
}

.paused {
  position: absolute;
  top: 22px;
  right: 12px;
  pointer-events: none;
}

figcaption {
  display: grid;
  place-items: center;
  min-height: 2.2rem;
  margin: 0;
  padding: 4px 12px;
  color: #ffe3b8;
  font: italic 1.02rem / 1.25 var(--font-heading);
  text-align: center;
}

/* There's room for two lines on a phone, so that the page doesn't jump. */
@media (max-width: 720px) {
  figcaption { min-height: 3.1rem }
}
