.offer {
  display: grid;
  grid-template-columns: minmax(0, 1fr);
  gap: 0.25rem;
  width: 100%;
  padding: 0.45rem 0.65rem;
  border: 1px solid var(--border);
  border-radius: 10px;
  text-align: left;
}

.offer:hover {
  border-color: var(--brass);
}

.offer[aria-pressed="true"] {
  border-color: var(--brass);
  background: color-mix(in srgb, var(--gold) 16%, var(--card));
  box-shadow: 0 0 0 1px var(--brass);
}

.heading {
  display: flex;
  flex-wrap: wrap;
  align-items: baseline;
  gap: 0 0.5rem;
}

.formula {
  font: 700 1.05rem var(--font-heading);
}

.start,
.rest,
.phrases,
.gaps {
  color: var(--muted-foreground);
  font-size: 0.75rem;
}

.rest {
  margin-left: auto;
}

.rest.seamless {
  color: var(--success);
  font-weight: 700;
}

.phrases {
  white-space: pre-wrap;
}

.bar {
  position: relative;
  display: flex;
  justify-content: end;
  height: 0.7rem;
  margin-right: 1.3rem;
  background: linear-gradient(var(--input), var(--input)) center / 100% 1px no-repeat;
}

/* The background repeats once for each pulse. */
.bar i {
  background-color: var(--tone-fill);
  background-image: linear-gradient(to left, var(--card) 1px, transparent 1px);
}

.bar :global(svg) {
  position: absolute;
  top: -0.3rem;
  left: calc(100% + 0.15rem);
  width: 1.1rem;
  height: 1.1rem;
}
