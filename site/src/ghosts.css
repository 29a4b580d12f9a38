.wheel {
  width: 100%;
  max-width: 18rem;
  margin-top: 0.5rem;
}
