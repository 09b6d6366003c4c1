.opening {
  display: flex;
  flex-wrap: wrap;
  align-items: end;
  gap: 0.5rem 1rem;
}

.opening > * {
  margin: 0;
}

.opening p {
  flex: 1 14rem;
  color: var(--soft-text);
  font-size: 0.85rem;
}

.easels {
  display: grid;
  grid-template-columns: repeat(auto-fit, minmax(min(13rem, 100%), 1fr));
  gap: 1rem;
}

/* It stays in view while the layers scroll past on a phone. */
.verdict {
  position: sticky;
  top: -1.5rem;
  bottom: -1.5rem;
  z-index: 2;
  display: flex;
  align-items: center;
  gap: 0.5rem;
  min-height: 3.5rem;
  padding: 0.3rem 0.5rem 0.3rem 0.8rem;
  border: 1px solid #ffffff30;
  border-radius: 0.75rem;
  background: #2a2450;
}

.verdict p {
  flex: 1;
  margin: 0;
  font-size: clamp(0.8rem, 2.5vw, 1rem);
  line-height: 1.2;
}

.playable {
  border-color: #35cf8d;
  font-weight: 700;
}

.finishing {
  display: flex;
  flex-wrap: wrap;
  align-items: start;
  gap: 0 2rem;
}

form {
  display: grid;
  flex: 1 14rem;
  grid-template-columns: minmax(0, 1fr) auto;
  gap: 0.25rem 0.5rem;
  margin: 0;
}

form > * {
  align-self: end;
  margin: 0;
}

select {
  width: 100%;
}

form p {
  position: static;
  display: block;
  grid-column: 1 / -1;
  min-height: 1lh;
  color: #ffe9b0;
  font-size: 0.85rem;
}
