.pad {
  position: relative;
  flex: none;
  width: var(--pad-size);
  height: var(--pad-size);
  border-radius: 50%;
  cursor: crosshair;
  touch-action: none;
}

.pad > :global(canvas) {
  display: block;
  width: 100%;
}

.puck {
  position: absolute;
  width: 1rem;
  height: 1rem;
  border: 2px solid #222;
  border-radius: 50%;
  translate: -50% -50%;
  pointer-events: none;
}
