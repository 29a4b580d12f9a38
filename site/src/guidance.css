footer {
  --pad-size: 9.5rem;
  display: flex;
  align-items: start;
  justify-content: center;
  gap: 2rem;
  padding: 0.75rem 1rem;
  text-align: center;
}

.controls {
  display: grid;
  justify-items: center;
  gap: 1rem;
  max-width: 34rem;
}

.has-pad {
  align-items: center;
  text-align: start;
}

.has-pad .controls {
  justify-items: start;
  width: 25rem;
}

h1 {
  margin: 0 0 0.25rem;
  font-size: 1.625rem;
}

p {
  margin: 0;
}

kbd {
  border-color: #777;
  background: none;
  color: #ccc;
}

@media (hover: none) {
  kbd {
    display: none;
  }
}
