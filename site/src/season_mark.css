.season-mark {
  position: absolute;
  top: 0;
  left: 50%;
  border-radius: 99px;
  font-size: 0.68rem;
  font-weight: 700;
  line-height: 1.4;
  white-space: nowrap;
  translate: -50% -40%;
}

.in, .out { padding: 0 6px }

.in {
  background: #8fe6a0;
  color: var(--background);
}

.out {
  background: #4a3440;
  color: #ffc2cb;
}

@media (max-width: 720px) {
  .season-mark { font-size: 0.6rem }
  .in, .out { padding: 0 3px }
}
