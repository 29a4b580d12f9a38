/* In a narrow cell it's the blot that gives way, so that the code stays whole. */
.sample {
  display: inline-flex;
  align-items: center;
  gap: 0.625rem;
  max-width: 100%;
  vertical-align: middle;
  color: var(--muted-foreground);
  font: 0.8125rem ui-monospace, monospace;
  white-space: nowrap;
}

.blot {
  width: 2.5rem;
  height: 1.5rem;
  border-radius: 0.25rem;
  forced-color-adjust: none;
}
