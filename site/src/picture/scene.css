.stage {
  --height: var(--stage-height, clamp(18rem, 100dvh - 13.6rem, 42rem));

  display: grid;
  place-items: center;
  height: var(--height);
  overflow: clip;
  border: 1px solid var(--edge);
  border-radius: 16px;
}

/* Only the width is set, so the drawing fills the element and the pointer's place on it is exact. */
svg { width: min(100%, var(--height) * var(--shape)); overflow: visible }

@media (max-width: 52rem) {
  .stage { height: auto }
}
