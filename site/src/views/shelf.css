.shelf {
  display: flex;
  flex-direction: column;
  gap: 0.75rem;
  height: 100%;
  padding: 0.75rem 0.5rem;
}

.shelf > button {
  margin-inline: 0.25rem;
}

.tree {
  flex: 1;
  min-height: 0;
  border: 0;
  background: none;
}

.tree :global([aria-level="1"]) {
  font-weight: 600;
}

.tree :global([aria-selected="true"]) {
  background: var(--desk);
}
