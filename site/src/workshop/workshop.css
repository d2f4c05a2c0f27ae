/* The drawing stays in view beside a long list of drafts. */
@media (width > 52rem) and (height > 30rem) {
  .scene { position: sticky; top: 0.5rem; align-self: start }
}
