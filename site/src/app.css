.page {
  max-width: 1800px;
  margin-inline: auto;
  padding: 0 0.5rem 1rem;
}

header {
  display: flex;
  flex-wrap: wrap;
  align-items: center;
  gap: 0.25rem 1rem;
  padding: 0.5rem 0.25rem;
}

h1 {
  display: flex;
  align-items: center;
  gap: 0.5rem;
  margin: 0;
  color: var(--primary-text);
  font-size: 1.45rem;
}

h1 :global(svg) {
  width: 1.2em;
  height: 1.2em;
}

header p {
  margin: 0;
  color: var(--muted-foreground);
}

main {
  display: grid;
  grid-template-columns: minmax(0, 1fr);
  gap: 1rem;
}

.performance {
  display: flex;
  flex-direction: column;
  min-height: 0;
  border: 1px solid var(--border);
  border-radius: 14px;
  background: var(--card);
}

aside {
  display: flex;
  flex-direction: column;
  gap: 0.6rem;
  min-height: 0;
}

/* On a wide screen the page fills the window, and the two columns scroll by themselves. */
@media screen and (width >= 1000px) {
  .page {
    display: flex;
    flex-direction: column;
    height: 100dvh;
    min-height: 36rem;
    padding-inline: 1rem;
  }

  main {
    flex: 1;
    grid-template-columns: minmax(0, 1fr) 410px;
    min-height: 0;
  }

  .sheet {
    flex: 1;
    overflow-y: auto;
  }
}

/* A printout is a practice sheet: the ending's sum, and then the timeline. */
@media print {
  main {
    display: flex;
    flex-direction: column-reverse;
  }

  .page {
    print-color-adjust: exact;
  }

  .page :global(:is(.stage, .desk, .toolbar, .playhead)) {
    display: none;
  }
}
