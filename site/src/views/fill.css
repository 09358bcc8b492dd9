.fill {
  display: grid;
  grid-template-columns: minmax(0, 1fr) auto;
  gap: 0.25rem 0.4rem;
  padding-block: 0.6rem 0.5rem;
  border-block: 1px solid var(--border);
}

p {
  grid-column: 1 / -1;
  margin: 0;
  color: var(--muted-foreground);
}

b {
  color: var(--foreground);
}

select {
  width: 100%;
  text-overflow: ellipsis;
}
