.porter { transition: transform 0.14s ease-out }
.figure, .face, .brim, .apron, .mitten { transition: transform 0.12s }

.shadow { fill: #190c0666 }
.boots { stroke: #26160f; stroke-width: 13; stroke-linecap: round }
.shirt { fill: #d2452f; stroke: #5d180e; stroke-width: 2.5 }
.apron { fill: var(--paper) }
.straps { stroke: var(--paper); stroke-width: 4 }
.mitten { fill: #f2b33d; stroke: #6d450b; stroke-width: 2.5 }
.head { fill: #f0bd94; stroke: #6b3d22; stroke-width: 2.5 }
.eyes { stroke: #26160f; stroke-width: 4; stroke-linecap: round }
.mustache, .facing-up .head { fill: #55301a }
.cap { fill: #31506b; stroke: #15242f; stroke-width: 2.5 }
.brim { fill: #1b2f40 }

.first { transform: translate(-23px, 16px) }
.second { transform: translate(23px, 16px) }
.facing-up .first { transform: translate(-23px, -16px) }
.facing-up .second { transform: translate(23px, -16px) }

.facing-left { --side: -1 }
.facing-right { --side: 1 }
.facing-left, .facing-right {
  .figure { transform: rotate(calc(var(--side) * 6deg)) }
  .face, .brim, .apron { transform: translateX(calc(var(--side) * 7px)) }
  .first { transform: translate(calc(var(--side) * 31px), -2px) }
  .second { transform: translate(calc(var(--side) * 26px), 11px) }
}

.cheering .figure { animation: hop 0.25s 0.3s 6 alternate ease-out }
.porter.cheering .first { transform: translate(-28px, -22px) }
.porter.cheering .second { transform: translate(28px, -22px) }

@keyframes hop {
  to { translate: 0 -16px }
}
