.wheel {
  width: 100%;
  max-width: 18rem;
  margin-top: 0.5rem;
}

.title {
  display: inline-flex;
  flex-wrap: wrap;
  align-items: baseline;
  gap: 0.25rem 0.5rem;
}

.verdict {
  font-size: 0.875rem;
  font-weight: 600;
}
