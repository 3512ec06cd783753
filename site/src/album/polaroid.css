.polaroid {
  padding: 8px 8px 6px;
  background: #fff;
  box-shadow: 0 2px 8px rgb(70 50 20 / 0.3);
  rotate: -1deg;
}

.polaroid:nth-child(even) { rotate: 0.8deg }
.polaroid :global(canvas.photo) { border-radius: 0 }

p {
  margin-top: 6px;
  font: italic 0.98rem var(--font-heading);
  text-align: center;
}
