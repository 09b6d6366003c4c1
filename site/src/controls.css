.ending {
  display: flex;
  grid-area: turns;
  align-items: center;
  gap: 0.75rem;
  padding: 0.2rem 0.75rem 0.2rem 1rem;
  border: 1px solid #ffffff30;
  border-radius: 1rem;
  background: linear-gradient(100deg, #f8c44526, #e246b030, #35cf8d26);
}

.ending p {
  display: flex;
  flex: 1;
  flex-wrap: wrap;
  align-items: baseline;
  column-gap: 0.9rem;
  margin: 0;
  font-size: clamp(0.82rem, 2vw, 1rem);
  line-height: 1.25;
}

.ending strong {
  font-family: var(--font-heading);
  font-size: 1.7em;
}

.tools {
  display: flex;
  grid-area: tools;
  align-items: center;
  gap: 0.4rem;
}

.tools button {
  flex: auto;
  min-height: 2.75rem;
  padding-inline: 0.4rem;
  border-color: var(--edge);
  background: var(--panel);
}

.tools button:enabled:hover {
  border-color: currentColor;
}
