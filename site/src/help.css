p { margin: 0.3rem 0 1rem }
.lessons { --stage-height: 6rem; display: grid; grid-template-columns: repeat(auto-fit, minmax(14rem, 1fr)); gap: 1.2rem 1rem }
figure { margin: 0 }
figcaption { margin-top: 0.4rem; color: var(--faded); font-size: 0.9rem }
.hints, .making { margin: 1.2rem 0 0; color: var(--faded); font-size: 0.9rem }
strong { color: var(--paper) }
.keys { display: flex; flex-wrap: wrap; gap: 0 2rem; justify-content: center; margin-top: 1rem; border-top: 1px solid var(--edge) }
.keys :global(div) { gap: 0.5rem; border: 0 }
