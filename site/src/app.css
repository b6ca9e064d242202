.page { max-width: 1560px; margin: 0 auto; padding: 0 20px 14px; background: none }

/* It stays in view, so that Next week is always at hand. */
header {
  position: sticky;
  top: 0;
  z-index: 2;
  display: flex;
  flex-wrap: wrap;
  align-items: center;
  gap: 8px 16px;
  margin: 0 -20px;
  padding: 12px 20px;
  background: var(--shed);
  color: var(--chalk);
}

h1 { margin: 0; font: 700 1.7rem/1.1 var(--font-heading) }

main { display: grid; grid-template-columns: minmax(0, 4fr) minmax(0, 3fr); gap: 20px }
.bench { display: grid; gap: 14px; align-content: start; color: var(--chalk) }

@media (max-width: 1020px) {
  main { grid-template-columns: minmax(0, 1fr) }
}

/* On a phone the title scrolls away, and leaves the calendar. */
@media (max-width: 640px) {
  .page { padding: 0 10px 10px }
  header { top: -44px; justify-content: space-between; gap: 8px; margin: 0 -10px; padding: 8px 10px }
  h1 { font-size: 1.15rem }
}
