.controls {
  display: grid;
  grid-template-columns: auto minmax(0, 1fr);
  align-items: center;
  gap: 5px 12px;
}

header { grid-column: 1 / -1 }

label {
  color: var(--muted-foreground);
  font-size: 0.85rem;
  font-weight: 400;
}

.visitor, .pump {
  display: flex;
  align-items: center;
  gap: 10px;
}

input[type=range] {
  width: 100%;
  min-width: 0;
}
