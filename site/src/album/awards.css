.tally { margin-bottom: 12px }

.awards {
  display: grid;
  grid-template-columns: repeat(auto-fill, minmax(260px, 1fr));
  gap: 22px 18px;
  padding: 0 4px;
}

.award { text-align: center }
.award > h3 { font: 700 1.1rem var(--font-heading) }
.award > p { font-size: 0.85rem }
.award > :global(:first-child) { margin-bottom: 10px }

.blank {
  display: grid;
  place-content: center;
  justify-items: center;
  gap: 4px;
  aspect-ratio: 1.52;
  border: 2px dashed var(--border);
  border-radius: 4px;
  color: var(--muted-foreground);
  font-size: 0.85rem;
}

.blank :global(svg) {
  width: 38px;
  height: 38px;
  color: #c4ab78;
}
