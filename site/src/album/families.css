.families {
  display: grid;
  grid-template-columns: 340px minmax(0, 1fr);
  align-items: start;
  gap: 22px;
  padding-top: 6px;
}

.tree {
  position: sticky;
  top: 0;
  max-height: min(590px, 100dvh - 200px);
  padding: 4px;
  border: 1px solid var(--border);
  border-radius: 10px;
  background: var(--card);
}

.member {
  display: flex;
  align-items: center;
  gap: 6px;
  white-space: nowrap;
}

.member :global(.swatch) {
  width: 22px;
  height: 22px;
}

.member small, .gone { color: var(--muted-foreground) }
.member:not(.gone) .name { font-weight: 600 }
.gone :global(.swatch) { filter: saturate(0.25) opacity(0.7) }

h3 { font: 700 1.35rem var(--font-heading) }

.profile .row { margin-top: 8px }

h4 {
  margin: 14px 0 0;
  font: 700 1.05rem var(--font-heading);
}

.photos {
  display: grid;
  grid-template-columns: repeat(auto-fill, minmax(250px, 1fr));
  gap: 18px;
  padding: 16px 4px;
}

.missing {
  grid-column: 1 / -1;
  margin: 0;
  font: italic 1.05rem var(--font-heading);
  text-align: center;
}

@media (max-width: 720px) {
  .families { grid-template-columns: minmax(0, 1fr) }

  .tree {
    position: static;
    max-height: 230px;
  }
}
