h2 {
  font: 700 1.5rem var(--font-heading);
  outline: none;
}

.glossary {
  display: grid;
  grid-template-columns: auto 1fr;
  gap: 0.35rem 1rem;
}

dt {
  color: var(--primary-text);
  font-weight: 700;
}

dt,
dd {
  margin: 0;
}
