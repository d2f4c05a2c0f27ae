.pad { display: grid; grid-template: ". up ." 2.8rem "left down right" 2.8rem / 3.6rem 3.6rem 3.6rem; gap: 0.35rem; justify-content: center; margin-top: 0.4rem }
button { height: auto; box-shadow: 0 3px #0008; font-size: 1.2rem; touch-action: manipulation }
.to-up { grid-area: up }
.to-down { grid-area: down }
.to-left { grid-area: left }
.to-right { grid-area: right }
.pad-caption { margin: 0; color: var(--faded); font-size: 0.85rem; text-align: center; text-wrap: balance }

@variant sideways-phone {
  .pad { grid-template: "left up down right" 2.2rem / 1fr 1fr 1fr 1fr; gap: 0.4rem; margin: 0.3rem 0 }
  button { padding: 0 }
  .pad-caption { font-size: 0.7rem; line-height: 1.2 }
}
