/* It's as tall as the bench beside it, unless the chart and the entry need more. */
.notebook {
  container-type: inline-size;
  display: flex;
  flex-direction: column;
  overflow: hidden;
  /* Or else the browser scrolls as an entry grows, and its buttons move under the finger. */
  overflow-anchor: none;
  border-radius: 6px 16px 16px 6px;
  background: var(--paper);
  color: var(--ink);
  box-shadow: inset 7px 0 8px -6px #6b552c80, 0 14px 40px #0008;
}

.notebook :global([role=tablist]) { padding: 4px 18px 0 }
.notebook > :global(*) { flex: none }
.score { margin: 0; padding: 4px 18px; border-bottom: 1px solid var(--rule); font: italic 600 1rem/1.2 var(--font-heading) }
.notebook > .open-page { position: relative; flex: 1 0 auto; display: grid; margin: 0; padding: 0; overflow: hidden auto }
.cover { position: absolute; inset: 0 0 auto }

/* Under the bench, it has nothing beside it to take its height from. */
@media (max-width: 1020px) {
  .notebook { min-height: 760px }
}

/* On a phone, that height grows with the font. */
@media (max-width: 640px) {
  .notebook { min-height: 47.5rem }
}
