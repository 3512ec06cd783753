.needs {
  display: inline-flex;
  flex-wrap: wrap;
  justify-content: center;
  gap: 0 7px;
  font-size: 0.78rem;
  font-variant-numeric: tabular-nums;
}

.needs > span {
  display: inline-flex;
  align-items: center;
  gap: 2px;
}

.needs :global(svg) {
  width: 13px;
  height: 13px;
}

.light-level { color: #ffdf8a }
.current-level { color: #8fe0f2 }
