.films {
  display: grid;
  grid-template-columns: repeat(6, minmax(0, 1fr));
  gap: 0.5rem;
}

button {
  display: grid;
  align-content: start;
  justify-items: center;
  gap: 0.1rem;
  height: auto;
  padding: 0.7rem 0 0.4rem;
  background: var(--panel);
  font-size: 0.8rem;
}

button:hover,
button[aria-current="true"] {
  border-color: currentColor;
}

svg {
  width: 3.75rem;
  height: 3.75rem;
  margin-bottom: 0.3rem;
}

@media (width < 44rem) {
  .films {
    grid-template-columns: repeat(3, minmax(0, 1fr));
  }
}
