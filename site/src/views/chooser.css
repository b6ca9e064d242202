.chooser { anchor-name: --chooser }

h2 { margin: 0; font-size: 1.5rem }
h3 { margin: 0; font-size: 1.15rem }
p { margin: 0 }
ol { margin: 10px 0 0; padding: 0 }
li { display: flex; align-items: center; justify-content: space-between; gap: 16px; margin: 0; padding: 12px 0; border-top: 1px solid var(--rule) }
.badge { margin-inline-end: 6px }
li button { flex: none; min-width: 96px }

/* In a narrow header it keeps to the right, even on its own row, and leaves the left to the notices. */
@media (max-width: 40em) {
  .chooser { margin-inline-start: auto }
}

/* On a phone with a large font, each tank's button goes under its blurb. */
@media (width < 20em) {
  li { flex-direction: column; align-items: start; gap: 6px }
}
