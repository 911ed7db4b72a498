.heading {
  display: flex;
  align-items: end;
  gap: 0.75rem;
  padding: 0.5rem 0.5rem 0.4rem 1rem;
}

label {
  gap: 0;
  min-width: 0;
  color: var(--muted-foreground);
  font-size: 0.72rem;
}

.writer {
  flex: 2;
}

.title {
  flex: 3;
}

label :global(input) {
  width: calc(100% + 0.4rem);
  min-height: 0;
  margin-left: -0.4rem;
  padding: 0.15rem 0.35rem;
  border-color: transparent;
  background: none;
  box-shadow: none;
  color: var(--ink);
  font: 1.15rem var(--font-letter);
  text-overflow: ellipsis;
}

label :global(input:is(:hover, :focus, :placeholder-shown)) {
  border-color: var(--input);
}

button {
  color: var(--muted-foreground);
}

.uncounted {
  display: flex;
  align-items: center;
  gap: 0.5rem;
  margin: 0;
  padding: 0.4rem 1rem;
  border-top: 1px solid var(--border);
  background: var(--shelf);
  font-size: 0.85rem;
}
