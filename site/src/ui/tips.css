.tips {
  display: grid;
  grid-template-columns: 1fr 1fr;
  gap: 0.5rem 1.25rem;
  padding-top: 0.75rem;
  border-top: 1px solid var(--edge);
  color: var(--muted-foreground);
  font-size: 0.8rem;
}

strong { color: var(--skin); font: 1rem var(--font-heading) }
