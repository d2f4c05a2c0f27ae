.directions { color: #b9f5a0 }
.trouble { color: #ffb089 }
