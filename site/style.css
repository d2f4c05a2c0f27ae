@import "stet/look";

/* Tailwind is here only to give media queries names, which any sheet uses as `@variant phone { … }`.
   Its reset and its classes would restyle the page, so they're left out, and its theme is emptied. */
@import "tailwindcss/theme.css" layer(theme);
@theme { --*: initial; }

/* A phone that's held sideways, which has room beside the cellar but very little height. */
@custom-variant sideways-phone (@media (35rem <= width <= 60rem) and (height <= 30rem));

/* A phone that's held either way, or any window that's as narrow. */
@custom-variant phone {
  @media (max-width: 52rem) { @slot; }
  @variant sideways-phone { @slot; }
}

/* The narrowest phones, upright or sideways. */
@custom-variant narrowest-phone {
  @media (width < 22rem) { @slot; }
  @variant sideways-phone { @media (width < 40rem) { @slot; } }
}

@palette { color: #f0b04a; gray: warm }

/* A cellar is dark whatever the device prefers. */
:root {
  color-scheme: dark;
  --font-heading: "Iowan Old Style", "Palatino Linotype", Palatino, Georgia, serif;
  --radius: 10px;
  --paper: #f6ead0;
  --ink: #38230f;
  --ice: #b5e9fb;
  --amber: #f0b04a;
  --faded: #c4ab92;
  --panel: #271a14;
  --edge: #4a3326;
}

body {
  min-height: 100dvh;
  background: radial-gradient(90rem 46rem at 45% 0, #38200f, #140c09) no-repeat #140c09;
  color: var(--paper);
}

button:not(.primary, .ghost) { background: #3d2a1f; color: var(--paper) }
button:not(.primary, .ghost, :disabled):hover { background: #533a2a }

svg text { font-weight: 800; text-anchor: middle; user-select: none }

/* A cellar, with its heading above and its controls beside it. */
.bench { display: grid; grid-template-columns: minmax(0, 1fr) 17rem; gap: 0 1.6rem }
.bench > hgroup { grid-column: 1 / -1 }
.bench > aside { display: flex; flex-direction: column; gap: 0.8rem }
.scene { position: relative }

.message {
  display: flex;
  flex-wrap: wrap;
  gap: 0.3rem 0.8rem;
  align-items: center;
  justify-content: center;
  min-height: 3.4rem;
  padding-block: 0.3rem;
}

.message p { margin: 0; font-size: 1.1rem; text-align: center; text-wrap: balance }

.tools { display: grid; grid-auto-columns: 1fr; grid-auto-flow: column; gap: 0.4rem }
.tools button { flex-direction: column; gap: 0.2rem; height: auto; padding: 0.55rem 0; touch-action: manipulation }

@media (max-width: 52rem) {
  .bench { grid-template-columns: minmax(0, 1fr) }
  .message p { font-size: 0.95rem }
}

@media (prefers-reduced-motion: reduce) {
  * { animation: none !important; transition: none !important }
}
