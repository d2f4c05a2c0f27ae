/* On a phone held sideways, the cellar has the whole height, and all else is stacked beside it. */
@variant sideways-phone {
  .bench {
    --stage-height: calc(100dvh - 3.25rem);

    grid-template:
      "stage heading heading"
      "stage status status" 1fr
      "stage victory victory"
      "stage docket docket"
      "stage move-tools more-tools"
      "stage pad pad"
      "stage pad-caption pad-caption"
      / minmax(0, 1fr) 12rem 8rem;
    gap: 0 0.4rem;
  }

  .scene, .bench > .sidebar { display: contents }
  .scene > :global(.stage) { grid-area: stage; height: var(--stage-height); margin-right: 0.2rem }
  .scene > :global(.victory) { grid-area: victory }
  .sidebar :global(.docket) { grid-area: docket }
  .sidebar :global(.pad) { grid-area: pad }
  .sidebar :global(.pad-caption) { grid-area: pad-caption }

  /* Where there's an Edit a copy, it takes the right of the arrows' row. A trial has none. */
  .sidebar :global(.edit-a-copy) { grid-row: pad; grid-column: more-tools; height: 2.2rem; margin-top: 0.3rem }
  .sidebar:has(:global(.edit-a-copy)) :global(.pad) { grid-column: move-tools }

  .bench > :global(hgroup) { grid-area: heading; margin: 0 }
  .bench > :global(hgroup p) { font-size: 0.68rem; line-height: 1.2 }
  .bench > :global(hgroup h1) { overflow: hidden; font-size: 1.15rem; white-space: nowrap; text-overflow: ellipsis }

  /* A long hint may push the arrow buttons out of the window, but not the tools. */
  .scene > :global(.message) {
    grid-area: status;
    flex-wrap: nowrap;
    align-items: safe center;
    min-height: auto;
    max-height: calc(var(--stage-height) - 9.5rem);
    padding-block: 0.1rem;
    overflow-y: auto;
  }

  .scene > :global(.message p) { font-size: 0.9rem; line-height: 1.2 }

  .move-tools { grid-area: move-tools }
  .more-tools { grid-area: more-tools }
  .tools { margin-top: 0.3rem }
  .tools :global(button) { gap: 0; padding: 0.25rem 0 }
}
