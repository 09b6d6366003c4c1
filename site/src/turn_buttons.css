.turns {
  container-type: inline-size;
  display: flex;
  grid-area: turns;
  gap: clamp(0.25rem, 1vw, 0.75rem);
}

button {
  display: grid;
  flex: 1;
  justify-items: center;
  gap: 0;
  min-width: 0;
  height: auto;
  padding: 0.55rem 0;
  border: 1px solid #ffffff30;
  border-radius: 1rem;
  background: #2a2450;
  font-size: clamp(0.8rem, 3.5cqi, 1.05rem);
}

button:enabled:hover {
  border-color: currentColor;
}

small {
  display: flex;
  align-items: center;
  gap: 0.3em;
  color: inherit;
  opacity: 0.8;
}

.pops {
  border-style: dashed;
  border-color: #ff9a9a80;
  background: #0d0b18;
  color: #ffb3b3;
}
