.frame { max-width: 78rem; margin: auto; padding: 0 1.5rem 1rem; background: none; color: inherit; outline: none }

header { display: flex; flex-wrap: wrap; gap: 0 0.3rem; align-items: center; min-height: 3.6rem; border-bottom: 1px solid var(--edge) }
.name { display: flex; gap: 0.6rem; align-items: center; margin-right: auto; color: var(--ice); font: 700 1.2rem var(--font-heading); text-decoration: none }
.name img { width: 1.5em }

nav { display: flex; gap: 0.2rem }
nav a { display: flex; gap: 0.4rem; align-items: center; padding: 0.5rem 0.7rem; border-radius: 8px; color: var(--faded); font-weight: 600; text-decoration: none }
nav a:hover { background: #ffffff12; color: var(--paper) }

hgroup { display: block; margin: 1rem 0 0.7rem }
hgroup p { margin: 0; color: var(--amber); font-size: 0.78rem; font-weight: 600; letter-spacing: 0.1em; text-transform: uppercase }
h1 { margin: 0; font-size: 2rem; line-height: 1.15; white-space: pre-wrap; overflow-wrap: anywhere }

@variant phone {
  .frame { padding: 0 0.7rem 1rem }
  .name { min-height: 2.8rem; font-size: 1.05rem }
  nav { order: 1; flex-wrap: wrap; justify-content: space-between; width: 100% }
  nav a { padding-inline: 0.2rem; font-size: 0.85rem }
  hgroup { margin: 0.6rem 0 0.5rem }
  h1 { font-size: 1.45rem }
}

/* The bar closes up on the narrowest phones, so that it needs no more rows. */
@variant narrowest-phone {
  .name { gap: 0.4rem; font-size: 0.95rem }
  nav { gap: 0 }
  nav a { gap: 0.25rem; font-size: 0.8rem }
}

/* A phone that's held sideways has height for only one row. */
@variant sideways-phone {
  .frame { padding-bottom: 0.35rem }
  header { flex-wrap: nowrap; min-height: 2.55rem; margin-bottom: 0.35rem }
  .name { min-height: 0; font-size: 0.95rem; line-height: 1 }
  nav { order: 0; flex-wrap: nowrap; width: auto }
}
