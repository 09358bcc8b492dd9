/* The notice of a lost save has only its ×. */
.with-notice :global(.toast button:empty) {
  display: none;
}
