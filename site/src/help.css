.guide :is(p, ul) + h3 {
  margin-top: 14px;
  font: 700 1.1rem var(--font-heading);
}

.seasons {
  margin: 6px 0 0;
  padding-left: 20px;
}
