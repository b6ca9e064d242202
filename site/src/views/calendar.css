.calendar { display: flex; align-items: center; gap: 12px; margin-inline-start: auto; anchor-name: --calendar }
.week { font: 700 1.2rem var(--font-heading); white-space: nowrap }
.lettuce { flex: none; width: 62px }
.lettuce g { transition: opacity 0.3s }
.eaten { opacity: 0.15 }

@media (max-width: 640px) {
  .calendar { width: 100%; gap: 8px }
  .lettuce { margin-inline-end: auto }
}
