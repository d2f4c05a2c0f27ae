h2 { margin: 1.2rem 0 0.6rem; color: var(--faded); font: italic 1.25rem var(--font-heading) }
.doors { display: grid; grid-template-columns: repeat(5, minmax(0, 1fr)); gap: 0.8rem }

.door {
  display: flex;
  flex-wrap: wrap;
  gap: 0.5rem 0.2rem;
  justify-content: space-between;
  padding: 0.7rem;
  border: 1px solid var(--edge);
  border-radius: 12px;
  background: var(--panel);
  color: inherit;
  text-decoration: none;
  transition: translate 0.15s, border-color 0.15s;
}

.door:hover { translate: 0 -3px; border-color: var(--ice) }
.next { border-color: var(--amber) }

@media (max-width: 52rem) {
  .doors { grid-template-columns: repeat(auto-fill, minmax(10rem, 1fr)) }
  strong { width: 100% }
}
