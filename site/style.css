@import "stet/look";

@palette { color: #8a3324; gray: warm }

:root {
  --radius: 6px;
  --font-letter: "Iowan Old Style", "Palatino Linotype", Palatino, Georgia, "Liberation Serif", serif;
  --font-typed: ui-monospace, "Cascadia Mono", Menlo, Consolas, "Liberation Mono", monospace;
  --font-heading: var(--font-letter);

  --desk: light-dark(#e9e0cf, #1b1815);
  --shelf: light-dark(#f5f0e5, #211d19);
  --paper: light-dark(#fffcf4, #2a2520);
  --ink: light-dark(#2d2418, #ece3d2);
  --faint-ink: light-dark(#7d715f, #a09582);

  /* Each kind of mark has one color, in the editor, the toolbar and both versions. */
  --crossed: light-dark(#a23b2c, #f0998a);
  --added: light-dark(#27693f, #8fd3a4);
  --doubtful: light-dark(#8f5a00, #f0c068);
  --supplied: light-dark(#27589f, #96bcf5);
  --aside: light-dark(#6d4596, #cbb0ec);
  --unread-wash: light-dark(#f9e3a8, #5c4a1c);
}

.app {
  display: flex;
  flex-direction: column;
  height: 100dvh;
  background: var(--shelf);
}

.app > main {
  flex: 1;
  min-height: 0;
}

.app > .alert {
  border-radius: 0;
}

del {
  color: var(--crossed);
}

.is-supplied {
  color: var(--supplied);
}

.is-doubtful {
  color: var(--doubtful);
  text-decoration: underline dotted 2px;
  text-underline-offset: 0.2em;
}

.is-unread {
  border-radius: 2px;
  background: var(--unread-wash);
}

.is-note,
.is-page {
  color: var(--aside);
}

.workbench {
  display: flex;
  flex-direction: column;
  height: 100%;
  background: var(--paper);
}

.app > main > .empty {
  max-width: 30rem;
  margin: 15dvh auto;
}

.compact {
  display: grid;
  grid-template: auto minmax(0, 1fr) / minmax(0, 4fr) minmax(0, 3fr);
  height: 100%;
}

.drawer-handle {
  grid-column: 1 / -1;
  justify-content: start;
  border-bottom: 1px solid var(--border);
  border-radius: 0;
}

.drawer {
  width: min(20rem, 85vw);
  padding: 0;
  background: var(--shelf);
}

@media screen and (max-width: 799px) {
  .app,
  .compact {
    display: block;
    height: auto;
  }

  .drawer-handle {
    width: 100%;
  }

  /* The top of the versions shows below the desk, so that they aren't missed. */
  .workbench {
    height: max(36rem, 100dvh - 9.5rem);
  }
}

@media print {
  .app {
    display: block;
    height: auto;
    background: none;
  }

  .app > :not(.printout) {
    display: none;
  }
}

.app dialog :is(h2, h3) {
  font-family: var(--font-letter);
}

.app dialog h2 {
  font-size: 1.45rem;
}
