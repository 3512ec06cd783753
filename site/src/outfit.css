.outfit {
  display: grid;
  grid-template-columns: minmax(0, 1fr);
  gap: 7px;
}

.look-title {
  color: #ffe3b8;
  font: italic 1.05rem var(--font-heading);
}

.load {
  display: flex;
  align-items: center;
  gap: 10px;
  font-size: 0.82rem;
  font-variant-numeric: tabular-nums;
  white-space: nowrap;
}

.load meter {
  flex: 1;
  min-width: 0;
}

.rankings {
  --row-background: var(--card);
  border: 0;
  background: none;
  font-size: 0.82rem;
}

.rankings :global(:is(th, td)) {
  height: 26px;
  padding: 0 0 0 7px;
}

.rankings :global(th) { font-size: 0.7rem }
.rankings :global(:is(th, td):first-child) { padding: 0 }
.rankings :global(td:last-child) { font-weight: 700 }

.piece {
  display: flex;
  align-items: center;
  justify-content: start;
  gap: 5px;
  width: 100%;
}

.piece:hover .name, .piece[aria-pressed=true] .name {
  color: var(--primary-text);
  text-decoration: underline;
}

.piece :global(.swatch) {
  width: 22px;
  height: 22px;
}

.piece small {
  color: var(--muted-foreground);
  font-size: 0.72rem;
}

.piece .thriving { color: #8fe6a0 }
.piece .fading { color: #ff9aa8 }

.hint, .story {
  font-size: 0.8rem;
  line-height: 1.35;
}

.story {
  padding: 6px 10px;
  border-radius: 8px;
  background: var(--muted);
}

.story :global(.ribbon) { margin-right: 3px }
.story .row { margin: 5px 0 2px }

/* The mood goes under the name, so that a long one with a ribbon doesn't push out the score. */
@media (max-width: 420px) {
  .piece {
    flex-wrap: wrap;
    row-gap: 0;
  }

  .piece small {
    flex-basis: 100%;
    margin-top: -4px;
    padding-left: 27px;
    text-align: start;
  }
}
