.masthead {
  display: flex;
  align-items: center;
  gap: 0.25rem;
  min-height: 3.25rem;
  padding: 0 0.75rem 0 1rem;
  background: #3b2119;
  color: #f7eedc;
}

h1 {
  display: flex;
  align-items: center;
  gap: 0.6rem;
  margin: 0 auto 0 0;
  color: inherit;
  font-size: 1.25rem;
  font-weight: 500;
  letter-spacing: 0.01em;
  white-space: nowrap;
}

.masthead :global(button) {
  color: inherit;
}

.masthead :global(button:hover) {
  background: #fff2;
}

.masthead :global(button:focus-visible) {
  outline-color: currentColor;
}

.masthead :global(button svg) {
  color: inherit;
}

/* On a phone the buttons keep only their icons, and their names for a screen reader. */
@media (max-width: 799px) {
  .masthead {
    gap: 0;
    padding-inline: 0.75rem 0.25rem;
  }

  h1 {
    gap: 0.4rem;
    font-size: 1.05rem;
  }

  .masthead :global(button) {
    padding-inline: 0.5rem;
  }

  span {
    position: absolute;
    width: 1px;
    overflow: hidden;
    clip-path: inset(50%);
  }
}
