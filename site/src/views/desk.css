.desk {
  display: flex;
  flex: 1;
  flex-direction: column;
  min-height: 0;
  border: 1px solid var(--border);
  border-radius: 14px;
  background: var(--card);
}

.parts {
  flex: none;
  padding-inline: 0.8rem;
}

.parts :global([role="tab"]) {
  flex: 1;
  justify-content: center;
  font-weight: 600;
}

.panel {
  display: grid;
  flex: 1;
  grid-template-columns: minmax(0, 1fr);
  align-content: start;
  gap: 0.6rem;
  margin: 0;
  padding: 0.7rem 0.8rem 0.8rem;
}

@media screen and (width >= 1000px) {
  .panel {
    overflow-y: auto;
  }
}
