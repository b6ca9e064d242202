.chooser { anchor-name: --chooser }

h2 { margin: 0; font-size: 1.5rem }
h3 { margin: 0; font-size: 1.15rem }
p { margin: 0 }
ol { margin: 10px 0 0; padding: 0 }
li { display: flex; align-items: center; justify-content: space-between; gap: 16px; margin: 0; padding: 12px 0; border-top: 1px solid var(--rule) }
.badge { margin-inline-end: 6px }
li button { flex: none; min-width: 96px }

/* If it wraps to a row of its own, it still leaves the left of the header to the notices. */
@media (max-width: 40em) {
  .chooser { margin-inline-start: auto }
}

@media (width < 20em) {
  li { flex-direction: column; align-items: start; gap: 6px }
}
