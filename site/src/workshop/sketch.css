rect { fill: transparent; stroke: #ffffff1c; stroke-width: 2; outline: none; cursor: pointer }
rect:hover, rect:focus-visible { fill: #ffffff14; stroke: var(--paper); stroke-width: 4 }
