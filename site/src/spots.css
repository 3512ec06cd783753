/* The side margins line the cards up under their spots. */
.spots {
  display: grid;
  grid-template-columns: repeat(5, minmax(0, 1fr));
  gap: 6px;
  margin: 0 3.8%;
  padding: 0;
}

.spots > :global(li) {
  display: flex;
  align-items: center;
  gap: 0;
  padding: 5px 0;
  border: 1px solid var(--border);
  border-radius: 12px;
  background: var(--card);
}

.spots > :global(li:has(.favorite)) { border-color: #ff9aa8 }

.spots > :global(li:has(.molting)) {
  position: relative;
  border-color: #ffe3b8;
  background: var(--accent);
}

/* It sits on the card's top edge, so that the page doesn't jump when it comes and goes. */
.molting-tag {
  position: absolute;
  top: 0;
  left: 50%;
  padding: 0 8px;
  border-radius: 99px;
  background: #ffe3b8;
  color: var(--background);
  font-size: 0.72rem;
  font-weight: 700;
  white-space: nowrap;
  translate: -50% -68%;
  pointer-events: none;
}

.spot {
  display: grid;
  justify-items: start;
  font-size: 0.8rem;
  line-height: 1.3;
}

.appeal {
  display: inline-flex;
  align-items: center;
  gap: 3px;
  color: var(--muted-foreground);
  font-size: 0.78rem;
  font-variant-numeric: tabular-nums;
}

.appeal :global(svg) {
  width: 13px;
  height: 13px;
}

.favorite .appeal { color: #ff9aa8 }
.favorite .appeal :global(svg) { fill: currentColor }

@media (max-width: 1199px) {
  .spots { margin: 0 }
}

@media (max-width: 720px) {
  .spots { gap: 4px }

  .spots > :global(li) {
    flex-direction: column;
    padding: 0 2px 6px;
  }

  .spot {
    justify-items: center;
    font-size: 0.75rem;
    text-align: center;
  }

  .spot strong { width: min-content }
  .spot :global(.needs) { max-width: 4em }
  .appeal { font-size: 0.68rem }
  .appeal :global(svg) { display: none }

  .molting-tag {
    padding: 0 4px;
    font-size: 0.68rem;
  }
}
