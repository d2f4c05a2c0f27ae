/* Try it has a corner of its own, so that it doesn't move from under the pointer as the report comes. */
.inspection { display: flex; gap: 0.8rem; align-items: start }
.message { flex: 1 }
.try { flex: none; margin-top: 0.7rem }
