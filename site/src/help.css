.topics {
  display: grid;
  column-gap: 2rem;
}

h3 {
  margin: 0.8rem 0 0.1rem;
  font-size: 1rem;
}

.topics p {
  margin: 0 0 0.4rem;
  color: var(--soft-text);
}

@media (width >= 44rem) {
  .topics {
    grid-template-columns: 3fr 2fr;
  }
}
