.water { opacity: 0.8 }
.water, .puddle { fill: #3b93c9 }
.puddle { transition: transform 0.4s }
.ripple { fill: none; stroke: #d6f3ff99; stroke-width: 3.5; stroke-linecap: round }
.splash, .countdown { animation: appear 0.25s backwards }

.countdown circle { fill: #123c58 }
.countdown text { fill: #dff5ff; font-size: 19px }
.countdown.last circle { fill: #9c4312 }

@keyframes appear {
  from { opacity: 0 }
}
