.time-bar {
  display: flex;
  align-items: center;
  gap: 8px;
}

/* It's as wide as its longest forecast, so that the page doesn't jump as the hours pass. */
.when {
  display: grid;
  justify-items: end;
  min-width: 10rem;
  margin-right: 4px;
  font-variant-numeric: tabular-nums;
  line-height: 1.25;
}

.date, .season {
  display: inline-flex;
  align-items: center;
  gap: 5px;
  white-space: nowrap;
}

.forecast, .next-season { font-size: 0.78rem }

.spring { color: #8fe6a0 }
.summer { color: #ffdf8a }
.autumn { color: #ffa48a }
.winter { color: #cdb8ff }

/* On a phone the season and the date have one row, and the buttons have the next. */
@media (max-width: 720px) {
  .time-bar {
    display: grid;
    grid-template-columns: repeat(2, minmax(0, 1fr));
    order: 1;
    width: 100%;
  }

  .when {
    align-self: start;
    justify-items: start;
    min-width: 0;
    margin-right: 0;
  }

  .forecast, .next-season { font-size: 0.7rem }
  .segmented button { flex: 1 }
}
