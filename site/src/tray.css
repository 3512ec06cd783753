header {
  display: flex;
  flex-wrap: wrap;
  align-items: baseline;
  gap: 0 12px;
  margin-bottom: 10px;
}

h2 { font: 700 1.25rem var(--font-heading) }
header p { font-size: 0.82rem }

select {
  width: auto;
  height: 26px;
  min-height: 0;
  padding-block: 0;
  font-size: 0.82rem;
}

.tray {
  display: grid;
  grid-template-columns: repeat(8, minmax(0, 1fr));
  gap: 10px 6px;
}

.clipping {
  position: relative;
  display: grid;
  grid-template-rows: auto 1fr auto;
  place-items: center;
  gap: 2px;
  padding: 8px 2px 6px;
  border: 1px solid var(--border);
  border-radius: 12px;
  background: var(--card);
  font-size: 0.82rem;
  text-align: center;
  cursor: grab;
  user-select: none;
  transition: translate 0.15s, border-color 0.15s;
}

.clipping:hover {
  border-color: var(--primary);
  translate: 0 -2px;
}

.clipping :global(.swatch), .held :global(.swatch) {
  width: 58px;
  height: 58px;
}

.held {
  position: fixed;
  z-index: 10;
  translate: -50% -50%;
  pointer-events: none;
}

@media (max-width: 720px) {
  .tray { grid-template-columns: repeat(4, minmax(0, 1fr)) }
}
