.easel {
  display: grid;
  align-content: start;
  gap: 0.6rem;
  width: min(100%, 20rem);
  margin-inline: auto;
}

h3 {
  margin: 0;
  font-size: 1rem;
  text-align: center;
}

.patches {
  position: relative;
  aspect-ratio: 1;
  border: 3px solid #77759a;
  border-radius: 0.75rem;
  background: #2a2450;
}

.patches button {
  position: absolute;
  min-width: 0;
  height: auto;
  min-height: 0;
  aspect-ratio: 1;
  padding: 0;
  translate: -50% -50%;
  border: 1px solid #ffffff38;
  border-radius: 0.5rem;
  font-size: 1.15rem;
}

.round,
.round button {
  border-radius: 50%;
}

.patches button:focus-visible,
.palette label:has(:focus-visible) {
  z-index: 1;
  outline: 3px solid #6fe3ff;
  outline-offset: 2px;
}

/* A pool's letter and a mark are chips, so they read the same on every color. */
small,
.marked::before {
  position: absolute;
  width: 0.9rem;
  border-radius: 50%;
  font-size: 0.75rem;
  font-weight: 700;
  line-height: 0.9rem;
}

small {
  right: -0.15rem;
  bottom: -0.15rem;
  background: #0d0b18;
  color: #ffffff;
}

.marked::before {
  content: "!";
  top: -0.2rem;
  left: -0.2rem;
  background: #ffffff;
  color: #b3001b;
}

.patches .marked {
  border: 2px dashed #ffffff;
}

svg {
  position: absolute;
  inset: 0;
  width: 100%;
  height: 100%;
}

line {
  stroke: #fff8ea;
  stroke-linecap: round;
  stroke-width: 1.6;
}

.palette {
  display: flex;
  flex-wrap: wrap;
  justify-content: center;
  gap: 0.4rem;
}

.palette label {
  position: relative;
  display: flex;
  align-items: center;
  justify-content: center;
  width: 2.4rem;
  height: 2.4rem;
  margin: 0;
  border: 1px solid #ffffff38;
  border-radius: 0.5rem;
  font-size: 1rem;
  font-weight: 700;
}

.palette label:has(:checked) {
  box-shadow: 0 0 0 2px #1b1738, 0 0 0 4px #ffffff;
}

.palette input {
  position: absolute;
  inset: 0;
  width: 100%;
  height: 100%;
  margin: 0;
  opacity: 0;
  cursor: pointer;
}
