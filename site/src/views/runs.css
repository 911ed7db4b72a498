ins {
  position: relative;
  top: -0.55em;
  color: var(--added);
  font-size: 0.8em;
  text-decoration: none;
}

.aside {
  font: 0.8em var(--font-sans);
}

.aside.is-note {
  font-style: italic;
}

.aside.is-page {
  font-weight: 600;
}
