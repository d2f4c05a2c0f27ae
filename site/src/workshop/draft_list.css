.drafts { display: grid; grid-template-columns: minmax(0, 1fr); gap: 0.4rem; padding-top: 0.8rem; border-top: 1px solid var(--edge) }
.actions { display: grid; grid-template-columns: 1fr 1fr; gap: 0.4rem }
ul { display: grid; gap: 0.4rem; margin: 0; padding: 0; list-style: none }
li { margin: 0 }

li button {
  display: grid;
  grid-template-columns: 4rem minmax(0, 1fr);
  gap: 0.7rem;
  width: 100%;
  height: auto;
  padding: 0.35rem 0.5rem;
  border: 1px solid var(--edge);
  background: var(--panel);
  line-height: 1.2;
  text-align: start;
}

li button[aria-current] { border-color: var(--amber); color: var(--amber) }
li :global(svg) { width: 100%; height: 36px }
span { white-space: pre-wrap; overflow-wrap: anywhere }
