.screen { --stage-height: clamp(10rem, 100dvh - 16rem, 30rem); margin: 0.8rem 0 }
.controls { display: flex; gap: 0.5rem; align-items: center }
.primary { min-width: 4.6rem }
input { flex: 1; min-width: 0 }
.position { min-width: 4rem; text-align: right; font-variant-numeric: tabular-nums }

@variant sideways-phone {
  .screen { --stage-height: calc(100dvh - 7.8rem); margin: 0.3rem 0 }
}
