.films {
  display: grid;
  grid-template-columns: repeat(auto-fill, minmax(min(max(6.5rem, 104px), 100%), 1fr));
  gap: 0.5rem;
}

button {
  display: grid;
  align-content: start;
  justify-items: center;
  gap: 0.1rem;
  height: auto;
  padding: 0.7rem 0 0.4rem;
  background: var(--panel);
  font-size: 0.8rem;
}

button:hover,
button[aria-current="true"] {
  border-color: currentColor;
}

svg {
  margin-bottom: 0.3rem;
  font-weight: 700;
}

text {
  dominant-baseline: central;
  text-anchor: middle;
}

h3 {
  margin: 0.5rem 0 0;
  font-family: var(--font-heading);
  font-size: 1.3rem;
}

section p {
  margin: 0.4rem 0 0.8rem;
}
