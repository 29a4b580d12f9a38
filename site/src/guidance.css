footer {
  --pad-size: 9.5rem;
  display: flex;
  align-items: start;
  justify-content: center;
  gap: 2rem;
  padding: 0.75rem 1rem;
  text-align: center;
}

.controls {
  display: grid;
  justify-items: center;
  gap: 1rem;
  max-width: 34rem;
}

.has-pad {
  align-items: center;
  text-align: start;
}

.has-pad .controls {
  justify-items: start;
  width: 27rem;
}

/* This advice is long, and the picture gives up no room for it. */
.has-bloomed .controls {
  gap: 0.5rem;
  max-width: none;
}

h1 {
  margin: 0 0 0.25rem;
  font-size: 1.625rem;
}

p {
  margin: 0;
}

kbd {
  border-color: #777;
  background: none;
  color: #ccc;
}

@media (hover: none) {
  kbd {
    display: none;
  }
}

/* Some phones say that they can hover. */
@media (hover: none), (pointer: coarse) {
  .keys {
    display: none;
  }
}

@media (max-width: 40rem), (max-height: 32rem) {
  footer {
    --pad-size: min(9rem, 28vh);
    flex-direction: column;
    align-items: center;
    justify-content: start;
    gap: 0.75rem;
    padding-top: 0;
    font-size: 0.875rem;
  }

  .has-pad {
    text-align: center;
  }

  .has-pad .controls {
    justify-items: center;
    gap: 0.625rem;
    width: auto;
  }

  .row {
    justify-content: center;
  }

  h1 {
    font-size: 1.25rem;
  }

  kbd {
    display: none;
  }
}

@media (max-width: 35rem) and (max-height: 32rem), (max-height: 19rem) {
  footer > :global(.pad) {
    display: none;
  }
}

@media (max-width: 35rem) and (max-height: 19rem) {
  footer {
    padding-bottom: 0;
    font-size: 0.8125rem;
    line-height: 1.25;
  }

  .controls {
    gap: 0.25rem;
  }

  h1 {
    margin: 0;
    font-size: 1.125rem;
  }

  .advice {
    display: none;
  }
}
