.verdict {
  flex: none;
  min-height: 5.6rem;
  padding: 0.7rem 1rem;
  border: 1px solid color-mix(in srgb, var(--brass) 55%, transparent);
  border-radius: 14px;
  background: color-mix(in srgb, var(--gold) 20%, var(--card));
}

.verdict.trouble {
  border-color: var(--destructive);
  background: var(--destructive-soft);
}

h2 {
  margin: 0 0 0.15rem;
  font: 700 1.35rem var(--font-heading);
  letter-spacing: 0;
}

p {
  margin: 0;
}

b {
  white-space: nowrap;
}
