.toolbar {
  display: flex;
  flex-wrap: wrap;
  align-items: center;
  padding: 0.25rem 0.5rem;
  border-block: 1px solid var(--border);
}

.toolbar button {
  gap: 0.25rem;
  padding-inline: 0.35rem;
}

.toolbar [aria-hidden]:not(svg) {
  font: 1rem/1 var(--font-letter);
}

.sample-added {
  color: var(--added);
}

.history {
  display: flex;
  margin-left: auto;
}

.editor {
  flex: 1;
  min-height: 8rem;
  overflow: auto;
  scroll-padding-block: 2rem;
}

.editor:focus-within {
  box-shadow: inset 2px 0 var(--primary);
}

.layers {
  position: relative;
  min-height: 100%;
}

/* Anything that moves a letter has to be the same in both layers. */
.colored,
textarea {
  box-sizing: border-box;
  margin: 0;
  padding: 0.75rem 1rem 0.75rem 3rem;
  border: 0;
  font: 1rem/1.625rem var(--font-typed);
  font-variant-ligatures: none;
  letter-spacing: 0;
  tab-size: 4;
  white-space: pre-wrap;
  overflow-wrap: break-word;
}

.colored {
  color: var(--ink);
}

textarea {
  position: absolute;
  inset: 0;
  width: 100%;
  height: 100%;
  max-height: none;
  overflow: hidden;
  border-radius: 0;
  outline: none;
  background: none;
  box-shadow: none;
  color: transparent;
  caret-color: var(--ink);
  resize: none;
  field-sizing: fixed;
}

textarea::selection {
  background: #4f8ad844;
}

.line {
  position: relative;
  min-height: 1lh;
}

.line::before {
  content: attr(data-number);
  position: absolute;
  left: -3rem;
  width: 2rem;
  color: var(--faint-ink);
  font: 0.68rem/1.7rem var(--font-sans);
  text-align: right;
}

/* A rule shows where the page turns, and moves no letter. */
.line:has(.is-page) {
  background: linear-gradient(var(--aside) 0 0) right center / calc(100% - 2ch) 1px no-repeat;
}

/* Above any notes on that line, which it would seem to cross out. */
.line:has(.is-page):has(.is-note) {
  background-position: top;
  background-size: 100% 1px;
}

.is-sign {
  color: var(--faint-ink);
}

.added {
  color: var(--added);
}

.crossed {
  color: var(--crossed);
  text-decoration-line: line-through;
}

.current {
  box-shadow: 0 2px var(--primary);
  background-color: color-mix(in srgb, var(--primary) 10%, transparent);
}

.current.is-unread {
  background-color: var(--unread-wash);
}

.stray {
  display: flex;
  align-items: center;
  gap: 0.5rem;
  margin: 0;
  padding: 0.4rem 1rem;
  background: var(--unread-wash);
  font-size: 0.85rem;
}

.stray button {
  flex: none;
  margin-left: auto;
}

@media (forced-colors: active) {
  .colored span {
    visibility: hidden;
  }
}
