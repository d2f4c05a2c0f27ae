/* On a phone held sideways, the cellar has the whole height, and all else is stacked beside it. */
@variant sideways-phone {
  .bench {
    --stage-height: calc(100dvh - 3.25rem);

    grid-template:
      "stage heading heading"
      "stage status status" 1fr
      "stage victory victory"
      "stage docket docket"
      "stage history help"
      "stage pad pad"
      "stage advice advice"
      / minmax(0, 1fr) 12rem 8rem;
    gap: 0 0.4rem;
  }

  .scene, .bench > aside { display: contents }
  .scene > :global(.stage) { grid-area: stage; height: var(--stage-height); margin-right: 0.2rem }
  .scene > :global(.victory) { grid-area: victory }
  aside > :global(.docket) { grid-area: docket }
  aside > :global(.pad) { grid-area: pad }
  aside:has(> :global(button)) > :global(.pad) { grid-column-end: span 1 }
  aside > :global(button) { grid-area: pad / help; height: 2.2rem; margin-top: 0.3rem }
  aside > :global(p) { grid-area: advice }

  .bench > :global(hgroup) { grid-area: heading; margin: 0 }
  .bench > :global(hgroup p) { font-size: 0.68rem; line-height: 1.2 }
  .bench > :global(hgroup h1) { overflow: hidden; font-size: 1.15rem; white-space: nowrap; text-overflow: ellipsis }

  /* A long hint may push the arrow buttons out of the window, but not the tools. */
  .scene > :global(.message) {
    grid-area: status;
    flex-wrap: nowrap;
    align-items: safe center;
    min-height: auto;
    max-height: calc(var(--stage-height) - 9.5rem);
    padding-block: 0.1rem;
    overflow-y: auto;
  }

  .scene > :global(.message p) { font-size: 0.9rem; line-height: 1.2 }

  .tools { grid-area: history; margin-top: 0.3rem }
  .tools + .tools { grid-area: help }
  .tools :global(button) { gap: 0; padding: 0.25rem 0 }
}
