@media (35rem <= width <= 60rem) and (height <= 30rem) {
  button { font-size: 0.75rem }
}
