.panel {
  width: min(50rem, 100vw - 1rem);
  max-width: none;
  border: 1px solid var(--edge);
  background: var(--panel);
  color: var(--paper);
}

.top { display: flex; align-items: center; justify-content: space-between }
h2 { margin: 0; font: 700 1.5rem var(--font-heading) }

@variant sideways-phone {
  .panel { max-height: calc(100dvh - 1rem); padding: 0.5rem 1rem }
}
