p { margin: 0.3rem 0 1rem }
.lessons { --stage-height: 6rem; display: grid; grid-template-columns: repeat(auto-fit, minmax(14rem, 1fr)); gap: 1.2rem 1rem }
figure { margin: 0 }
figcaption { margin-top: 0.4rem; color: var(--faded); font-size: 0.9rem }
strong { color: var(--paper) }
.keys { margin-top: 1.2rem; padding-top: 0.8rem; border-top: 1px solid var(--edge) }
