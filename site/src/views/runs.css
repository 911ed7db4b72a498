ins {
  position: relative;
  top: -0.55em;
  color: var(--added);
  font-size: 0.8em;
  text-decoration: none;
}
