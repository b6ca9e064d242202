.coil { display: inline-flex; align-items: center; gap: 0.25em; font-weight: 600; white-space: nowrap }
.coil-left { color: var(--left-text) }
.coil-right { color: var(--right-text) }

.beads { display: inline-flex; gap: 2px }

.bead {
  display: inline-grid;
  place-items: center;
  width: 1.5em;
  height: 1.5em;
  border: 1px dashed var(--pencil);
  border-radius: 50%;
  color: var(--pencil);
  font: 700 0.8em/1 var(--font-sans);
}

.gene-left { border: none; background: var(--left); color: #fff }
.gene-right { border: none; background: var(--right); color: #fff }
