.message {
  display: flex;
  flex-wrap: wrap;
  gap: 0.3rem 1rem;
  align-items: center;
  justify-content: center;
  min-height: 3.4rem;
  font-size: 1.1rem;
  text-align: center;
  text-wrap: balance;
}

p { margin: 0 }
.directions { color: #b9f5a0 }
.trouble { color: #ffb089 }

@media (max-width: 52rem) {
  .message { font-size: 0.95rem }
}
