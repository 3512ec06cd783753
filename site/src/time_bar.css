.time-bar {
  display: flex;
  align-items: center;
  gap: 8px;
}

.when {
  display: grid;
  justify-items: end;
  margin-right: 4px;
  font-variant-numeric: tabular-nums;
  line-height: 1.25;
}

.date {
  display: inline-flex;
  align-items: center;
  gap: 5px;
  white-space: nowrap;
}

.forecast { font-size: 0.78rem }

@media (max-width: 720px) {
  .time-bar {
    order: 1;
    width: 100%;
  }

  .when {
    justify-items: start;
    margin-right: auto;
  }

  .forecast { font-size: 0.7rem }
  .segmented button { padding-inline: 8px }
}
