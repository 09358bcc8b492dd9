p,
h3 {
  margin: 0;
}

.presets {
  display: grid;
  grid-template-columns: repeat(auto-fill, minmax(7rem, 1fr));
  gap: 0.3rem;
}

.presets button {
  padding-inline: 0.25rem;
}

.presets button[aria-pressed="true"] {
  background: var(--primary);
  color: var(--primary-foreground);
}

.heading {
  display: flex;
  align-items: center;
  gap: 0.3rem;
  margin-top: 0.4rem;
}

h3 {
  flex: 1;
  font: 700 1.15rem var(--font-heading);
}

ol {
  display: grid;
  gap: 0.35rem;
  margin: 0;
  padding: 0;
}

li {
  display: grid;
  grid-template-columns: 1.4rem 2rem 1fr;
  align-items: center;
  gap: 0.6rem;
  margin: 0;
}

li b {
  text-align: right;
}
