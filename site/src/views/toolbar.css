.toolbar {
  gap: 0.15rem;
  margin-left: auto;
}
