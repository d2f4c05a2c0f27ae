.block, .melted { transition: transform cubic-bezier(0.25, 0.5, 0.45, 1) }
.cube { transition: transform ease-in; transition-duration: inherit }
.melted .cube { transition-delay: 0.15s }

.shadow { fill: #0b1c2a55 }
.side { fill: #58b4de; stroke: #1f6f9c; stroke-width: 2.5 }
.top { fill: url(#ice); stroke: #e9fbff; stroke-width: 2.5 }
.ring { fill: none; stroke: #3d9fcf66; stroke-width: 1.4 }
.glint { fill: none; stroke: #ffffffcc; stroke-width: 4; stroke-linecap: round }
.size { fill: #0b3b58 }

.seal { animation: stamp 0.25s backwards; transform-origin: 33px -33px }
.seal circle { fill: #2c7d46; stroke: white; stroke-width: 3 }
.seal path { fill: none; stroke: white; stroke-width: 4; stroke-linecap: round }

.landing { animation: foresee 0.25s 0.25s backwards }
.landing rect { fill: #2b4352; stroke: var(--ice); stroke-width: 4; stroke-dasharray: 10 8 }
.tucked { transform: translate(-32px, -32px) scale(0.66) }
.landing text { fill: var(--ice); font-size: 28px }

@keyframes foresee {
  from { opacity: 0 }
}

@keyframes stamp {
  from { opacity: 0; transform: scale(2.5) }
}
