@variant sideways-phone {
  button { font-size: 0.75rem }
}
