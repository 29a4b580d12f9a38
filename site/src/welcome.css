.welcome {
  display: grid;
  grid-template-columns: minmax(0, 5fr) minmax(0, 7fr);
  align-content: center;
  align-items: center;
  gap: 3rem;
  max-width: 82rem;
  min-height: 100dvh;
  margin: auto;
  padding: 2rem var(--gutter);
  outline: none;
}

.pitch {
  display: grid;
  gap: 1.5rem;
}

h1 {
  margin: 0;
  font-size: clamp(2.5rem, 5vw, 4.25rem);
  line-height: 1;
}

em {
  display: block;
  color: var(--muted-foreground);
}

p {
  margin: 0;
}

.lead {
  font-size: 1.1875rem;
}

.pitch .muted {
  font-size: 0.875rem;
}

figure {
  margin: 0;
}

.slices {
  display: grid;
  aspect-ratio: 3 / 2;
  overflow: hidden;
  border-radius: 0.375rem;
}

.slices > :global(canvas) {
  grid-area: 1 / 1;
  width: 100%;
}

.middle {
  clip-path: polygon(41% 0, 100% 0, 100% 100%, 33% 100%);
}

.last {
  clip-path: polygon(68% 0, 100% 0, 100% 100%, 60% 100%);
}

figcaption {
  display: grid;
  grid-template-columns: 33fr 27fr 40fr;
  margin-top: 0.625rem;
  color: var(--foreground);
  font: italic clamp(0.8125rem, 2vw, 1.125rem) var(--font-heading);
  text-align: center;
}

ol {
  display: grid;
  grid-column: 1 / -1;
  grid-template-columns: repeat(auto-fit, minmax(14rem, 1fr));
  gap: 1.5rem 3rem;
  margin: 0;
  padding: 0;
  list-style: none;
}

li {
  margin: 0;
  padding-top: 1rem;
  border-top: 1px solid var(--border);
  counter-increment: step;
}

h2 {
  margin: 0 0 0.25rem;
  font-size: 1.5rem;
}

h2::before {
  margin-right: 0.625rem;
  color: var(--muted-foreground);
  content: counter(step);
}

@media (max-width: 56rem) {
  .welcome {
    grid-template-columns: minmax(0, 1fr);
    gap: 2rem;
  }

  figure {
    order: -1;
  }
}
