.calendar { display: flex; align-items: center; gap: 12px; margin-inline-start: auto; anchor-name: --calendar }
.date { display: flex; align-items: center; column-gap: inherit }
.week { font: 700 1.2rem var(--font-heading) }
.lettuce { flex: none; width: 62px }
.lettuce g { transition: opacity 0.3s }
.eaten { opacity: 0.15 }

/* As room runs out the lettuce goes under the week, and then Next week takes two lines. */
@media (max-width: 40em) {
  .calendar { width: 100%; gap: 8px }
  .date { flex: 1; flex-wrap: wrap; min-width: 4.6rem }
  .icon { flex: none }
}

@media (width < 20em) {
  .lamp { flex: initial; height: auto; padding: 2px 10px; line-height: 1.1; white-space: normal }
  .lamp :global(svg) { display: none }
}
