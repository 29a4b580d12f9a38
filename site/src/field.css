.field {
  --picture-width: min(100cqw, 225cqh, 60rem);
  position: relative;
  touch-action: none;
  container-type: size;
}

.field > :global(*) {
  position: absolute;
  inset: 0;
  margin: auto;
}

.field > :global(canvas) {
  width: var(--picture-width);
}

.landscape {
  --picture-width: min(100cqw, 150cqh, 75rem);

  /* An iPhone's long press goes by these, and sends no event that could be refused. */
  -webkit-touch-callout: none;
  -webkit-user-select: none;
}

/* In a small picture it shrinks, to stay between the shapes. */
.dot {
  width: min(clamp(26px, 4cqw, 40px), 0.075 * var(--picture-width));
  rotate: -90deg;
}

.center {
  fill: #111;
  stroke: #fff;
  stroke-width: 1.5;
}

.ring {
  fill: none;
  stroke: #444;
  stroke-width: 2;
}

.adjusting {
  cursor: move;
}
