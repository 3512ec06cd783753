.guide p + h3 {
  margin-top: 14px;
  font: 700 1.1rem var(--font-heading);
}
