fieldset {
  display: grid;
  grid-template-columns: 4.25rem 1fr 1.1fr;
  gap: 0.5rem;
}

label {
  color: var(--muted-foreground);
  font-size: 0.78rem;
  gap: 0.1rem;
}

select {
  width: 100%;
  color: var(--foreground);
}
