.molt {
  display: grid;
  grid-template-columns: repeat(auto-fill, minmax(260px, 1fr));
  align-items: center;
  gap: 20px;
  padding: 14px 4px 20px;
}

:is(.molt, .missing) + :is(.molt, .missing) { border-top: 1px dashed var(--border) }

.missing {
  margin: 0;
  padding: 18px 4px;
  font: italic 1.05rem var(--font-heading);
  text-align: center;
}

.notes {
  display: grid;
  gap: 8px;
}

h3 { font: 700 1.25rem var(--font-heading) }
h3 small { font: 0.8rem var(--font-sans) }

h4 {
  margin: 0 0 3px;
  font: 600 0.8rem var(--font-sans);
}

ul {
  display: flex;
  flex-wrap: wrap;
  gap: 4px;
  margin: 0;
  padding: 0;
}

li {
  display: flex;
  align-items: center;
  gap: 3px;
  margin: 0;
  padding: 1px 9px 1px 4px;
  border: 1px solid var(--border);
  border-radius: 99px;
  font-size: 0.82rem;
}

li :global(.swatch) {
  width: 20px;
  height: 20px;
}

.carried li, .saved li { background: var(--card) }
.left li { color: var(--muted-foreground) }
