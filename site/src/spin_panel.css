.chart {
  position: relative;
  display: grid;
  flex: 1;
  place-items: center;
  min-height: 2.75rem;
  overflow: hidden;
  border-radius: 0.5rem;
  background: #f7eedb;
}

.chart p {
  padding: 0.25rem 0.75rem;
  text-align: center;
}

.chart svg {
  position: absolute;
  width: 100%;
  height: 100%;
}

polygon {
  fill: #a5daf5;
}

polyline {
  fill: none;
  stroke: var(--tomato);
  stroke-width: 2.5;
  stroke-linejoin: round;
  vector-effect: non-scaling-stroke;
}

.legend {
  display: flex;
  gap: 0.6rem;
  white-space: nowrap;
}

.legend span::before {
  content: "";
  display: inline-block;
  width: 0.7rem;
  margin-right: 0.25rem;
  vertical-align: middle;

  /* Forced colors leave the chart alone, so its key has to keep the same colors. */
  forced-color-adjust: none;
}

.turns::before {
  height: 3px;
  background: var(--tomato);
}

.spread::before {
  height: 0.7rem;
  background: #a5daf5;
}

.replay {
  display: flex;
  align-items: center;
  gap: 0.5rem;
}

.replay input {
  flex: 1;
  width: 0;
  min-width: 0;
}
