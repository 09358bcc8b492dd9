h2 {
  font: 700 1.5rem var(--font-heading);
}

/* A link can be many screens long, so the field scrolls and doesn't grow. */
textarea {
  width: 100%;
  field-sizing: fixed;
  resize: none;
  word-break: break-all;
}
