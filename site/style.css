@import "stet/look";

/* The page has no color of its own, since any that it had would leave a ghost. */
@palette { color: #777777; gray: neutral; buttons: ink }

:root {
  --font-heading: "Iowan Old Style", "Palatino Linotype", Palatino, Georgia, serif;
  --font-size: 1rem;
  --radius: 0.5rem;
  --gutter: clamp(1rem, 4vw, 2.5rem);
}

h1,
h2 {
  font-family: var(--font-heading);
  font-weight: 400;
}

button.large {
  min-height: 2.875rem;
  padding-inline: 1.25rem;
}

@keyframes appear {
  from {
    opacity: 0;
  }
}

/* A part of the studio, with a few words beside a table. The paints' table needs 600px. */
.ledger {
  display: grid;
  grid-template-columns: minmax(0, 18rem) minmax(600px, 1fr);
  align-items: start;
  gap: 1.5rem 3rem;
  margin-top: 2rem;
  padding-top: 2.5rem;
  border-top: 1px solid var(--border);

  h2 {
    margin: 0;
    font-size: 1.75rem;
  }

  p {
    margin: 0;
  }

  @media (max-width: 64rem) {
    grid-template-columns: minmax(0, 1fr);
  }
}
