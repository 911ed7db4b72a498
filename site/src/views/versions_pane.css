.versions {
  display: flex;
  flex-direction: column;
  height: 100%;
  background: var(--desk);
}

header {
  display: flex;
  align-items: center;
  justify-content: space-between;
  gap: 0.5rem;
  padding: 0.75rem 1rem 0;
}

.blotter {
  flex: 1;
  min-height: 0;
  overflow: auto;
  margin: 0;
  padding: 1rem 1rem 1.5rem;
}

.sheet {
  max-width: 42rem;
  min-height: 100%;
  margin-inline: auto;
  padding: 2rem 1.25rem 2.5rem 0;
  background: var(--paper);
  color: var(--ink);
  box-shadow: 0 1px 2px #0002, 0 8px 24px -10px #3a2a1055;
  font: 1.06rem/1.8 var(--font-letter);
  overflow-wrap: anywhere;
}

.faithful {
  margin: 0;
  padding: 0;
  list-style: none;
}

.faithful li {
  position: relative;
  min-height: 1lh;
  margin: 0;
  padding-left: 3.5rem;
  text-indent: -0.75rem;
  white-space: pre-wrap;
}

.faithful li::before {
  content: attr(data-number);
  position: absolute;
  left: 0;
  width: 2rem;
  color: var(--faint-ink);
  font: 0.68rem/1.9rem var(--font-sans);
  text-align: right;
  text-indent: 0;
}

.faithful .page-heading {
  break-after: avoid;
}

.faithful .page-heading:not(:first-child) {
  margin-top: 0.9em;
}

.reading,
.placeholder {
  padding: 0 0.75rem 0 2rem;
}

.reading p {
  margin: 0 0 0.9em;
  line-height: 1.65;
}

.placeholder {
  color: var(--faint-ink);
  font-style: italic;
}

.sheet :global(:is(.is-unread, .is-doubtful, .is-supplied)) {
  cursor: pointer;
}

.outputs {
  display: flex;
}

.printout {
  color: #000;
  font: 12pt/1.8 var(--font-letter);
}

@media screen {
  .printout {
    display: none;
  }
}

.printout h1 {
  margin: 0 0 1.5rem 2rem;
  font-size: 15pt;
}

.printout > p {
  margin-left: 2rem;
}

.printout footer {
  margin: 2rem 0 0 2rem;
  padding-top: 0.5rem;
  border-top: 1px solid #999;
  font-size: 9pt;
}
