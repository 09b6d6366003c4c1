.heading {
  grid-area: heading;
}

.heading > * {
  margin: 0;
}

h2 {
  font-family: var(--font-heading);
  font-size: clamp(1.4rem, 4vw, 2.1rem);
  line-height: 1.25;
}

.tip {
  color: var(--soft-text);
  font-size: clamp(0.82rem, 2vw, 0.95rem);
}

.film-number,
dt {
  color: var(--soft-text);
  font-size: 0.7rem;
  letter-spacing: 0.12em;
  text-transform: uppercase;
}

.counts {
  display: flex;
  grid-area: counts;
  align-items: center;
  text-align: center;
}

.counts > * {
  margin: 0;
}

dl {
  display: flex;
  flex: 1;
  gap: 0.5rem;
}

dl > div {
  flex: 1;
}

dd {
  margin: 0;
  font-size: 1.35rem;
  font-variant-numeric: tabular-nums;
  font-weight: 700;
  line-height: 1.2;
}

.color-key {
  display: flex;
  grid-area: key;
  gap: 0.25rem;
  margin: 0;
  padding: 0;
  color: var(--soft-text);
  font-size: 0.7rem;
  text-align: center;
}

li {
  display: grid;
  flex: 1;
  margin: 0;
}

b {
  border: 1px solid #ffffff38;
  border-radius: 0.5rem;
  font-size: 0.95rem;
}

.advice {
  grid-area: advice;
  align-content: center;
  min-height: 3.5rem;
  margin: 0;
  padding: 0.4rem 0.8rem;
  border: 1px solid var(--edge);
  border-radius: 0.75rem;
  color: var(--soft-text);
  font-size: 0.85rem;
  line-height: 1.35;
}

.hint {
  border-color: #f8c445;
  background: #f8c4451f;
  color: #ffe9b0;
}
