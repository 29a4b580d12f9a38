/* The rows have fixed sizes, so that the dot never moves while someone is staring at it. */
.stage {
  position: fixed;
  inset: 0;
  display: grid;
  grid-template: 3.5rem minmax(0, 1fr) 12rem / minmax(0, 1fr);
  color: #222;
  outline: none;
  user-select: none;

  /* A match is only good against this gray, so no theme of the browser's may recolor it. */
  color-scheme: only light;
  forced-color-adjust: none;
}

header {
  display: flex;
  align-items: center;
  justify-content: space-between;
  gap: 0.5rem;
  padding: 0 1.25rem;
  container-type: inline-size;
}

.progress {
  flex: none;
}

/* More notices than there's room for are scrolled to, so that they never reach the field. */
.notices {
  max-height: 100%;
  overflow-y: auto;
  font-size: clamp(0.75rem, 2.5cqw, 1rem);
  line-height: 1.2;
}

.notice {
  display: flex;
  align-items: center;
}

@container (max-width: 21rem) {
  header:has(.notice) .progress {
    display: none;
  }
}

.viewing {
  grid-template-rows: 3.5rem minmax(0, 1fr) 8.5rem;
}

p {
  margin: 0;
}

@media (max-width: 40rem) {
  .stage {
    grid-template-rows: 3.5rem minmax(0, 1fr) 20rem;
  }
}

/* On a phone that's held sideways, the words go beside the field. */
@media (width > 35rem) and (max-height: 32rem) {
  .stage {
    grid-template: 2.75rem minmax(0, 1fr) / minmax(0, 1fr) 17rem;
  }

  header {
    grid-column: 2;
  }

  .stage > :global(.field) {
    grid-area: 1 / 1 / 3;
  }
}

/* A tiny window does without the disc, and the lowest without the advice too. */
@media (max-width: 35rem) and (max-height: 32rem) {
  .stage {
    grid-template-rows: 2.75rem minmax(0, 1fr) 8.5rem;
  }
}

@media (max-width: 35rem) and (max-height: 19rem) {
  .stage {
    grid-template-rows: 2.75rem minmax(0, 1fr) 6.5rem;
  }
}
