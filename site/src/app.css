/* The page's frame, its header, and the notices that go on the header. */
.page {
  --page-margin: 20px;
  --header-padding: 12px;
  --header-row-gap: 8px;
  --title-size: 1.7rem;
  --title-leading: 1.1;

  /* How far below the window's top something has to be scrolled, to be clear of the header. */
  --header-clearance: 100px;

  /* A notice, and its distance from the window's top and side. */
  --notice-height: 40px;
  --notice-width: 260px;
  --notice-top: 3px;
  --notice-side: 6px;

  max-width: 1560px;
  margin: 0 auto;
  padding: 0 var(--page-margin) 14px;
  background: none;
}

main { display: grid; grid-template-columns: minmax(0, 4fr) minmax(0, 3fr); gap: 20px }
.bench { display: grid; gap: 14px; align-content: start; color: var(--chalk) }

/* The notebook goes under the bench. */
@media (max-width: 1020px) {
  main { grid-template-columns: minmax(0, 1fr) }
}

/* It sticks to the window's top, so that Next week is at hand. */
header {
  position: sticky;
  top: 0;
  z-index: 2;
  display: flex;
  flex-wrap: wrap;
  align-items: center;
  gap: var(--header-row-gap) 16px;
  margin: 0 calc(-1 * var(--page-margin));
  padding: var(--header-padding) var(--page-margin);
  background: var(--shed);
  color: var(--chalk);
}

h1 { margin: 0; font: 700 var(--title-size) / var(--title-leading) var(--font-heading) }

/* A narrow header has two rows: the title and the list of tanks, and then the calendar. The first is
   as tall as a button. It scrolls away, with the padding above it and half of the gap below. */
@media (max-width: 40em) {
  .page {
    --page-margin: 10px;
    --header-padding: 8px;
    --title-size: 1.15rem;
    --title-row: var(--control-height);
    padding-bottom: 10px;
  }

  header {
    top: calc(-1 * (var(--header-padding) + var(--title-row) + var(--header-row-gap) / 2));
    justify-content: space-between;
    column-gap: 8px;
  }
}

/* At 24em or less it has three rows, since the title takes one to itself. */
@media (max-width: 24em) {
  .page {
    --title-row: calc(var(--title-size) * var(--title-leading));

    /* The least that the title's row can be, if a notice is to fit above the next row. */
    --notice-row: calc(var(--notice-height) + 2 * var(--notice-top) - var(--header-padding) - var(--header-row-gap));

    /* The header at its tallest, which is with a touch screen's buttons, and 8px to spare. */
    --touch-button: 2.75rem;
    --header-rows: calc(var(--notice-row) + 2 * var(--touch-button) + 2 * var(--header-row-gap));
    --header-clearance: calc(var(--header-rows) + 2 * var(--header-padding) + 8px);
  }

  h1 { flex-basis: 100% }
}

/* Under 20em, which is a phone with a large font, the title's row stays. It's the only place left
   for a notice. */
@media (width < 20em) {
  header { top: 0 }
  h1 { min-height: var(--notice-row) }
}

/* In a very short window the whole header scrolls away, or it would hide the page. */
@media (max-height: 12em) {
  header { position: static }
}

/* Notices keep off the header's buttons. Unless the window is wide, there's room for just one, at
   the left. */
.page :global(.toasts) {
  --toasts-inset: var(--notice-top) auto auto var(--notice-side);

  /* A notice's own margin, and the right of a narrow header, where the list of tanks is above Undo
     and Next week. */
  --not-for-notices: 12.75rem;

  display: grid;
  grid-auto-flow: column;
  grid-auto-columns: minmax(0, var(--notice-width));
  gap: 6px;
  width: min(var(--notice-width), 100vw - var(--not-for-notices));
  max-width: none;
  margin: 0;
  padding: 0;
}

.page :global(.toast) {
  gap: 0;
  width: auto;
  height: var(--notice-height);
  margin: 0;
  padding: 0 2px 0 8px;
  border-color: var(--lamp);
  background: var(--ink);
  color: var(--lamp);
  font-size: 0.78rem;
  font-weight: 600;
  line-height: 1.05;
}

.page :global(.toast + .toast) { display: none }
.page :global(.toast button) { margin-inline: 0; color: var(--chalk) }

/* Under 20em, a notice has all of the title's row. */
@media (width < 20em) {
  .page :global(.toasts) { width: calc(100vw - 2 * var(--notice-side)); grid-auto-columns: minmax(0, 1fr) }
}

/* In a wide window they go side by side, between the list of tanks and the calendar. */
@supports (anchor-name: --chooser) {
  @media (min-width: 77.5em) {
    .page :global(.toasts) {
      --toasts-inset: 8px calc(anchor(--calendar left) + 12px) auto calc(anchor(--chooser right) + 12px);
      justify-content: center;
      width: auto;
    }

    .page :global(.toast + .toast) { display: flex }
  }
}
