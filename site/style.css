@import "stet/look";

@palette { color: #9d86ff; buttons: ink }

:root {
  --font-heading: "Iowan Old Style", Palatino, Georgia, serif;
  --radius: 0.75rem;
  --panel: #ffffff0b;
  --soft-text: #bfb9dc;
  --edge: #ffffff1c;
}

html,
body {
  background: #100d20;
}

.page {
  display: grid;
  grid-template: auto 1fr / minmax(0, 1fr);
  gap: 0.75rem;
  max-width: 76rem;
  min-height: min(100dvh, 62rem);
  margin: auto;
  padding: 1rem 1.5rem 1.5rem;
  background: none;
}

.page > header {
  display: flex;
  align-items: center;
  gap: 0.25rem;
}

h1 {
  margin: 0 auto 0 0;
  background: linear-gradient(100deg, #f8c445 10%, #f26bc4 45%, #8fa5ff 70%, #35cf8d);
  background-clip: text;
  color: transparent;
  font-size: clamp(1.2rem, 5vw, 2rem);
}

h1 em {
  font-weight: 400;
}

main {
  display: grid;
  grid-template:
    "stage heading" auto
    "stage target" minmax(11rem, 1fr)
    "stage counts" auto
    "stage key" auto
    "stage advice" auto
    "turns tools" minmax(4rem, auto)
    / minmax(0, 1fr) minmax(18rem, 31%);
  gap: 0.75rem 1.5rem;
}

.stage {
  position: relative;
  grid-area: stage;
  overflow: hidden;
  border: 1px solid var(--edge);
  border-radius: 1.5rem;
  background:
    radial-gradient(circle at 12% 8%, #e246b026, transparent 45%),
    radial-gradient(circle at 92% 95%, #35cf8d1f, transparent 45%),
    radial-gradient(circle, #2e2760, #17132e 75%);
}

canvas {
  position: absolute;
  inset: 0;
  width: 100%;
  height: 100%;
}

#film {
  cursor: grab;
  touch-action: none;
  user-select: none;
}

#film:active {
  cursor: grabbing;
}

.target {
  position: relative;
  grid-area: target;
  margin: 0;
  border: 1px solid var(--edge);
  border-radius: 1.25rem;
  background: var(--panel);
}

.target canvas {
  top: 0.7rem;
  height: calc(100% - 0.7rem);
}

.target figcaption {
  margin: 0.4rem 0 0;
  color: var(--soft-text);
  font-size: 0.7rem;
  letter-spacing: 0.12em;
  text-align: center;
  text-transform: uppercase;
}

.copies {
  display: flex;
  grid-column: 1 / -1;
  gap: 0.4rem;
}

.copies button {
  flex: auto;
}

.remove {
  grid-column: 1 / -1;
}

/* A wide stage has corners to spare, and a row of their own would shrink the wand and the target. */
@media (width >= 64rem) and (height >= 34rem) {
  .copies,
  .remove {
    z-index: 1;
    grid-area: stage;
    place-self: start end;
    margin: 0.5rem;
  }

  .remove {
    place-self: end start;
  }
}

/* A maker's name for a film can be any text. */
.name,
.confirm h2 {
  max-width: 100%;
  overflow: clip;
  overflow-wrap: anywhere;
  white-space: pre-wrap;
}

.stars {
  color: #f8c445;
  font-size: 1.2em;
  letter-spacing: 0.08em;
}

/* In their usual corner, they'd cover Undo and Hint. */
.toasts {
  --toasts-inset: 0.5rem 50% auto auto;
  translate: 50%;
}

dialog {
  width: min(47rem, 100vw - 1.5rem);
  max-width: none;
  border: 1px solid var(--edge);
  background: #1b1738;
}

/* The workshop's verdict sticks to an edge, where it would hide a control that gets the focus. */
dialog:has(.verdict) {
  width: min(52rem, 100vw - 1.5rem);
  scroll-padding-block: 4.5rem;
}

/* Until it's asked, it takes no row of the page. */
.question {
  display: contents;
}

dialog.confirm {
  width: min(26rem, 100vw - 1.5rem);
}

dialog header {
  display: flex;
  align-items: center;
  justify-content: space-between;
}

dialog h2 {
  margin: 0;
  font-family: var(--font-heading);
  font-size: 1.6rem;
}

/* A swipe on the stage turns the wand, so it never fills the window: a finger needs room to scroll. */
@media (width < 44rem), (height < 34rem) {
  .page {
    gap: 0.25rem;
    padding: 0.5rem 0.75rem 1rem;
  }

  main {
    grid-template:
      "heading target" minmax(9.25rem, auto)
      "stage stage" min(88vw, 28rem, 80svh)
      "turns turns" minmax(3.75rem, auto)
      "tools tools" auto
      "advice advice" auto
      "counts counts" auto
      "key key" auto
      / minmax(0, 1fr) 9rem;
    align-content: start;
    gap: 0.6rem;
  }
}

/* A phone that's held sideways. */
@media (width >= 35rem) and (height < 34rem) {
  main {
    grid-template:
      "stage heading target" minmax(9.25rem, 1fr)
      "stage turns turns" minmax(3.75rem, auto)
      "advice tools tools" auto
      "counts key key" auto
      / minmax(0, 1fr) minmax(9rem, 25%) minmax(9rem, 25%);
  }

  .stage {
    height: calc(100svh - 3.5rem);
  }
}
