.ribbon {
  display: inline-flex;
  flex: none;
  color: light-dark(#0878b8, #5ad1ff);
  vertical-align: -0.15em;
}

.ribbon :global(svg) {
  width: 1.1em;
  height: 1.1em;
  stroke-width: 2.4;
}

.ribbon-button { border: 1px solid light-dark(#0878b8, #3d8fb0) }
