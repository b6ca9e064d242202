.page { max-width: 1560px; margin: 0 auto; padding: 0 20px 14px; background: none }

/* It stays in view, so that Next week is always at hand. */
header {
  position: sticky;
  top: 0;
  z-index: 2;
  display: flex;
  flex-wrap: wrap;
  align-items: center;
  gap: 8px 16px;
  margin: 0 -20px;
  padding: 12px 20px;
  background: var(--shed);
  color: var(--chalk);
}

h1 { margin: 0; font: 700 1.7rem/1.1 var(--font-heading) }

main { display: grid; grid-template-columns: minmax(0, 4fr) minmax(0, 3fr); gap: 20px }
.bench { display: grid; gap: 14px; align-content: start; color: var(--chalk) }

@media (max-width: 1020px) {
  main { grid-template-columns: minmax(0, 1fr) }
}

/* The header's widths are in em, so that they follow the browser's font. On a phone the title's row
   scrolls away, and leaves the calendar. */
@media (max-width: 40em) {
  .page { padding: 0 10px 10px }
  header { top: calc(-2rem - 12px); justify-content: space-between; gap: 8px; margin: 0 -10px; padding: 8px 10px }
  h1 { font-size: 1.15rem }
}

@media (max-width: 40em) and (pointer: coarse) {
  header { top: calc(-2.75rem - 12px) }
}

/* Here the title has that row to itself. */
@media (max-width: 24em) {
  header { top: calc(-1.265rem - 12px) }
  h1 { flex-basis: 100% }
}

/* And with a large font it stays, as the only place for a notice. */
@media (width < 20em) {
  header { top: 0 }
  h1 { min-height: 30px }
}

/* A header that stayed would hide the whole page. */
@media (max-height: 12em) {
  header { position: static }
}
