.notebook {
  display: grid;
  grid-template: minmax(0, 1fr) auto / minmax(0, 1fr);
  height: 700px;
  overflow: hidden;
  border-radius: 6px 16px 16px 6px;
  background: var(--paper);
  color: var(--ink);
  box-shadow: inset 7px 0 8px -6px #6b552c80, 0 14px 40px #0008;
}
