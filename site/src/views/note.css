.note { display: flex; align-items: start; justify-content: space-between; gap: 20px; min-height: 62px; padding-bottom: 10px; outline: none; color: var(--chalk) }
p { margin: 0 }
.news { font: italic 1.1rem/1.35 var(--font-heading) }
.hint { display: grid; grid-template-columns: auto 1fr; gap: 6px; margin-top: 3px; color: var(--lamp); font-size: 0.95rem; line-height: 1.35 }
.hint :global(svg) { margin-top: 2px }
.aside { display: flex; align-items: center; gap: 12px; margin-top: 3px }
.aside button { flex: none }
.unread { margin: 0 0 6px; color: #ffb4a6; font-weight: 600 }
.cold, .tangled { color: #ffb4a6; font-size: 0.95rem }
.switches { flex: none; display: grid; gap: 4px 20px }
label { color: var(--dim-chalk) }

/* On a phone, the switches go under the news. */
@media (max-width: 640px) {
  .note { display: grid; gap: 4px; min-height: 124px; align-content: space-between }
  .switches { display: flex; flex-wrap: wrap }
  .news { font-size: 1rem }
  .hint { font-size: 0.88rem }
}
