.victory {
  position: absolute;
  inset: -3rem 1rem auto auto;
  display: flex;
  gap: 1.4rem;
  align-items: center;
  width: fit-content;
  padding: 0.8rem 1.4rem;
  border: 1px solid var(--amber);
  border-radius: 16px;
  background: var(--panel);
  box-shadow: 0 0.6rem 2.5rem #000a, 0 0 3rem #f0b04a33;
  animation: drop 0.4s 0.35s backwards cubic-bezier(0.3, 1.5, 0.6, 1);
}

.award { font-size: 2rem; line-height: 1 }
h2 { margin: 0; font: 700 1.5rem var(--font-heading) }
p { margin: 0; color: var(--faded) }

@keyframes drop {
  from { opacity: 0; translate: 0 -1.5rem }
}

@variant phone {
  .victory { inset: -3.6rem 0 auto; gap: 0.6rem; justify-content: space-between; width: auto; padding: 0.5rem 0.7rem }
  .award, h2 { font-size: 1.15rem }
  p { font-size: 0.8rem }
}

@variant sideways-phone {
  .victory { position: static; gap: 0.4rem; margin-bottom: 0.3rem; padding: 0.25rem 0.5rem; line-height: 1.2 }
  .award, h2 { font-size: 1rem }
}
