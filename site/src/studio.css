.studio {
  display: grid;
  grid-template-columns: minmax(0, 1fr);
  gap: 1.25rem;
  max-width: 82rem;
  margin: auto;
  padding: 1.25rem var(--gutter) 5rem;
  outline: none;
}

.brand {
  font: 1.125rem var(--font-heading);
}

.workbench {
  display: grid;
  grid-template-columns: minmax(0, 1fr) 18rem;
  gap: 2.5rem;
}

.easel {
  display: grid;
  aspect-ratio: 3 / 2;
  overflow: hidden;
  border-radius: 0.375rem;
}

.easel > :global(canvas) {
  grid-area: 1 / 1;
  width: 100%;
  animation: appear 450ms ease;
}

.looks {
  justify-content: space-between;
}

aside {
  display: grid;
  align-content: start;
  gap: 1.25rem;
}

h1 {
  margin: 0;
  font-size: 2.25rem;
  line-height: 1.1;
}

p {
  margin: 0;
}

.places {
  display: grid;
  gap: 0.25rem;
}

.places button {
  justify-content: start;
  gap: 0.875rem;
  padding: 0.375rem;
}

.thumbnail {
  width: 4.75rem;
  border-radius: 0.25rem;
}

.offer {
  display: grid;
  gap: 0.625rem;
}

.offer p {
  margin-bottom: 0.5rem;
}

@media (max-width: 56rem) {
  .workbench {
    grid-template-columns: minmax(0, 1fr);
    gap: 1.5rem;
  }

  h1 {
    font-size: 1.75rem;
  }
}
