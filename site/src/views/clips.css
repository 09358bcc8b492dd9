p {
  width: 100%;
  margin: 0;
}

.palette {
  display: flex;
  flex-wrap: wrap;
  gap: 0.3rem;
}

.palette button {
  height: auto;
  min-height: 1.75rem;
  max-width: 100%;
  border-radius: 1rem;
  white-space: normal;
}

.total {
  margin-top: 0.3rem;
  color: var(--muted-foreground);
}

.clip {
  display: grid;
  flex: 1;
  grid-template-columns: minmax(0, 1fr) auto;
  align-items: baseline;
  gap: 0.25rem 0.5rem;
  min-width: 0;
  padding-left: 0.6rem;
  border-left: 4px solid var(--tone-glow);
}

.clip b {
  color: var(--tone);
}

.length {
  color: var(--muted-foreground);
}

.fields {
  display: grid;
  grid-column: 1 / -1;
  grid-template-columns: minmax(0, 1fr) 5rem auto;
  gap: 0.3rem;
}
