.word-list {
  width: min(36rem, 100vw - 1.5rem);
  max-width: none;
}

header {
  display: flex;
  align-items: baseline;
  justify-content: space-between;
}
