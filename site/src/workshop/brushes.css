.brushes { --tint: var(--paper); display: flex; flex-wrap: wrap; gap: 3px }
.ice { --tint: var(--ice) }
.bays { --tint: #ffcd62 }
h2 { width: 100%; margin: 0; font: inherit }
.brushes button { flex: 1; min-width: 0; height: 2.4rem; padding: 0; border-radius: 6px; color: var(--tint); font-weight: 700 }
.brushes button[aria-pressed="true"] { background: var(--tint); color: var(--ink) }
