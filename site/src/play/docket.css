.docket {
  padding: 1rem 1.2rem 1.4rem;
  background: var(--paper);
  color: var(--ink);
  rotate: 0.8deg;
  /* This tears a zigzag along the bottom. */
  mask: conic-gradient(from -45deg at bottom, black 90deg, transparent 0) 50% / 14px 100%;
}

h2 {
  margin: 0;
  padding-bottom: 0.5rem;
  border-bottom: 3px double;
  font-size: 1.2rem;
  text-align: center;
}

ul { margin: 0.6rem 0; padding: 0 }
li { display: flex; gap: 0.5rem; align-items: center; margin: 0; padding: 0.2rem 0; font-size: 1.05rem; font-weight: 700 }
small { margin-left: auto; color: #74583a; font-weight: 400 }
.done, .done small { color: #1f6b39 }

dl { display: flex; justify-content: space-around; margin: 0; padding: 0.6rem 0; border-block: 1px dashed #a88b62; text-align: center }
dt { color: #74583a; font-size: 0.72rem; letter-spacing: 0.08em; text-transform: uppercase }
dd { margin: 0; color: inherit; font-size: 1.7rem; font-weight: 700; line-height: 1.1; font-variant-numeric: tabular-nums }
p { margin: 0.6rem 0 0; color: #17587f; font-weight: 700; text-align: center }

@variant phone {
  .docket { display: grid; grid-template-columns: 1fr 1fr; gap: 0 1rem; padding: 0.5rem 1rem 1rem; rotate: none }
  h2 { display: none }
  ul { grid-row: span 2; align-self: center; margin: 0 }
  li { padding: 0; font-size: 0.95rem }
  dl { padding: 0; border: 0 }
  dd { font-size: 1.3rem }
  p { margin: 0 }
}

/* Very long counts take another row, so that they don't widen the page. */
@media (width < 35rem) {
  dl { flex-wrap: wrap }
}

@variant sideways-phone {
  .docket { gap: 0 0.6rem; padding: 0.25rem 0.7rem 0.6rem; line-height: 1.2 }
  ul { max-height: 3.4rem; overflow-y: auto }
  li { gap: 0.3rem; font-size: 0.9rem }
  p { font-size: 0.85rem }
}
