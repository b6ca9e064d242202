.calendar { display: flex; align-items: center; gap: 12px; margin-inline-start: auto; anchor-name: --calendar }
.date { display: flex; align-items: center; column-gap: inherit }
.week { font: 700 1.2rem var(--font-heading) }
.lettuce { flex: none; width: 62px }
.lettuce g { transition: opacity 0.3s }
.eaten { opacity: 0.15 }

/* In a narrow header the calendar has its own row, and the lettuce goes under the week if it must. */
@media (max-width: 40em) {
  .calendar { width: 100%; gap: 8px }
  .date { flex: 1; flex-wrap: wrap; min-width: 4.6rem }
  .icon { flex: none }
}

/* On a phone with a large font, Next week takes two lines. */
@media (width < 20em) {
  .lamp { flex: initial; height: auto; padding: 2px 10px; line-height: 1.1; white-space: normal }
  .lamp :global(svg) { display: none }
}
