.key {
  display: grid;
  gap: 0.3rem;
  margin: 0 0.25rem;
  padding: 0.75rem 0.5rem 0.25rem;
  border-top: 1px solid var(--border);
  font-size: 0.8rem;
}

.key div,
header,
figcaption,
figure p {
  display: flex;
  align-items: baseline;
  justify-content: space-between;
  gap: 0.5rem;
}

.key dt {
  color: var(--muted-foreground);
  font-weight: 400;
}

.key dd {
  margin: 0;
}

code {
  font-family: var(--font-typed);
}

.help {
  width: min(46rem, 100vw - 1.5rem);
  max-width: none;
}

h3 {
  margin: 0.75rem 0 0;
  font-size: 1.1rem;
}

h3 + p {
  margin-top: 0;
}

.examples {
  display: grid;
  grid-template-columns: repeat(auto-fill, minmax(12rem, 1fr));
  gap: 0.5rem;
}

figure {
  margin: 0;
  padding: 0.6rem 0.75rem;
  border: 1px solid var(--border);
  border-radius: var(--radius);
  background: var(--paper);
}

figcaption {
  margin: 0 0 0.4rem;
  color: inherit;
  font-weight: 600;
}

figure p {
  margin: 0;
}

small {
  color: var(--muted-foreground);
}

.result {
  font: 1.1rem var(--font-letter);
}
