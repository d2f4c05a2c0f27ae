.paints { position: absolute; width: 0; height: 0 }

.mortar { fill: #45342a }
.stone { fill: #7a6453 }
.stone-1 { fill: #75604f }
.stone-2 { fill: #7f6855 }
.stone-3 { fill: #725d4e }
.stone-4 { fill: #7c6351 }
.bevel { fill: none; stroke: #ffe9c81c; stroke-width: 3; stroke-linecap: round }
.crack { fill: none; stroke: #45342a80; stroke-width: 2.5; stroke-linecap: round }
.shadow { fill: #190c0666 }

.bricks { fill: #86432b }
.joints { stroke: #4a2317; stroke-width: 2 }
.coping { fill: #52301f }

.staves { fill: #8a5428; stroke: #3a2010; stroke-width: 2.5 }
.lid { fill: #b57b40; stroke: #3a2010; stroke-width: 2.5 }
.grain { fill: none; stroke: #3a201077; stroke-width: 2 }
.hoop { fill: none; stroke: #352c29; stroke-width: 6 }

.bay .hollow { fill: #3f2712; stroke: #ffcd62; stroke-width: 6 }
.bay .straw { stroke: #a5762a; stroke-width: 2.5; stroke-linecap: round }
.bay .stencil { fill: #ffcd62; font-size: 48px }

.shelf.covering .plank { transform: translateY(-33px) scaleY(0.45) }
.legs { stroke: #4f2d14; stroke-width: 8 }
.bottle { fill: #2f6b45; stroke: #173523; stroke-width: 2 }
.jam { fill: #a82f3c; stroke: #54151c; stroke-width: 2 }
.cheese { fill: #f5d168; stroke: #87641a; stroke-width: 2; stroke-linejoin: round }
.label { fill: var(--paper) }
.clearance { fill: var(--ink); font-size: 22px }

.lantern { fill: #ffe3a1; stroke: #1d110c; stroke-width: 3.5; stroke-linejoin: round }
.flame { fill: #ff8a24 }
