.sample {
  display: inline-flex;
  align-items: center;
  gap: 0.625rem;
  vertical-align: middle;
  color: var(--muted-foreground);
  font: 0.8125rem ui-monospace, monospace;
}

.blot {
  width: 2.5rem;
  height: 1.5rem;
  border-radius: 0.25rem;
  forced-color-adjust: none;
}
