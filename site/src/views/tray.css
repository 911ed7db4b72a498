.tray {
  display: flex;
  flex: none;
  flex-direction: column;
  height: clamp(13rem, 38dvh, 24rem);
  border-top: 1px solid var(--border);
  background: var(--shelf);
  container-type: inline-size;
}

header {
  display: flex;
  align-items: center;
  gap: 0.25rem;
  padding: 0.4rem 0.5rem 0 1rem;
}

h2 {
  min-width: 0;
  margin: 0 auto 0 0;
  overflow: hidden;
  font: 1.35rem var(--font-letter);
  text-overflow: ellipsis;
  white-space: nowrap;
}

h2 small,
.tally {
  margin-inline: 0.4rem;
  color: var(--muted-foreground);
  font: 0.8rem var(--font-sans);
}

.lead {
  margin: 0 1rem 0.15rem;
  color: var(--muted-foreground);
  font-size: 0.8rem;
}

.hint {
  flex: 1;
  max-width: 34rem;
  margin: 0;
  padding: 0.75rem 1rem;
  color: var(--muted-foreground);
}

.offers {
  display: flex;
  flex: 1;
  flex-direction: column;
  gap: 0.3rem;
  min-height: 0;
  margin: 0;
  padding: 0.2rem 0.75rem;
  overflow: auto;
  list-style: none;
}

.offers li {
  margin: 0;
}

.offer {
  display: flex;
  align-items: center;
  gap: 0.75rem;
  width: 100%;
  padding: 0.35rem 0.75rem;
  border: 1px solid var(--border);
  border-radius: var(--radius);
  background: var(--paper);
  text-align: left;
}

.offer:hover,
.offer[aria-pressed="true"] {
  border-color: var(--supplied);
}

.offer .word {
  flex: none;
  min-width: 5.5rem;
  font: 1.2rem var(--font-letter);
}

.grounds {
  display: flex;
  flex: 1;
  flex-wrap: wrap;
  min-width: 0;
}

.quote {
  width: 100%;
  font: italic 0.98rem/1.4 var(--font-letter);
}

mark {
  background: none;
  color: inherit;
  font-weight: 700;
}

.grounds small {
  color: var(--muted-foreground);
  font-size: 0.75rem;
}

.source::after {
  content: "·";
  margin-inline: 0.3em;
}

.in-place,
.keys {
  display: flex;
  flex: none;
  align-items: center;
  gap: 0.25rem;
  color: var(--supplied);
  font-size: 0.75rem;
}

form {
  display: flex;
  flex-flow: row wrap;
  align-items: center;
  gap: 0.25rem 0.5rem;
  max-width: none;
  padding: 0.5rem 0.75rem;
}

form input {
  flex: 1 1 6rem;
  width: 0;
  max-width: 13.5rem;
  min-width: 0;
  min-height: 0;
  padding-block: 0.25rem;
}

form button {
  align-self: stretch;
}

form .end {
  margin-left: auto;
}

form p {
  width: 100%;
  margin: 0;
  font-size: 0.8rem;
}

@media (hover: none) {
  .keys {
    display: none;
  }
}

@container (max-width: 28rem) {
  .keys,
  .tally {
    display: none;
  }

  .offer .word {
    min-width: 0;
  }
}
