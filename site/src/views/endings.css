p {
  margin: 0;
}

.nadais {
  display: grid;
  grid-template-columns: repeat(8, minmax(0, 1fr));
  gap: 0.25rem;
}

.nadais p {
  display: flex;
  flex-wrap: wrap;
  grid-column: 1 / -1;
  align-items: baseline;
  justify-content: space-between;
}

.nadais b {
  font-weight: 500;
}

.nadais button {
  position: relative;
  padding-inline: 0;
}

.nadais button[aria-pressed="true"] {
  background: var(--primary);
  color: var(--primary-foreground);
}

.nadais i,
.nadais .seamless::after {
  content: "";
  display: inline-block;
  width: 0.5rem;
  height: 0.5rem;
  margin-right: 0.25rem;
  border-radius: 50%;
  background: var(--success-mark);
  box-shadow: 0 0 0 1px var(--card);
}

.nadais .seamless::after {
  position: absolute;
  top: 0.25rem;
  right: 0;
}

.filters {
  display: flex;
  flex-wrap: wrap;
  justify-content: space-between;
  gap: 0.4rem;
}

.filters button {
  padding-inline: 0.5rem;
}

.filters select {
  width: auto;
}

.wording {
  display: grid;
  grid-template-columns: 6.5rem minmax(0, 1fr);
  gap: 0.5rem;
}

.wording label {
  min-width: 0;
  color: var(--muted-foreground);
  font-size: 0.78rem;
  gap: 0.1rem;
}

.wording select {
  width: 100%;
  color: var(--foreground);
  text-overflow: ellipsis;
}

.hint {
  color: var(--success);
  font-weight: 600;
}

.summary {
  color: var(--muted-foreground);
}

ul {
  display: grid;
  gap: 0.4rem;
  margin: 0;
  padding: 0;
  list-style: none;
  scroll-margin-top: 0.5rem;
}

li {
  margin: 0;
}
