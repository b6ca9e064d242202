.soil {
  display: grid;
  align-items: center;
  min-height: 100px;
  padding: 8px 18px;
  outline: none;
  background:
    radial-gradient(#0003 1.5px, transparent 2px) 0 0 / 23px 19px,
    radial-gradient(#fff1 1px, transparent 2px) 9px 7px / 31px 27px,
    linear-gradient(#3b2a1c, #2a1d13);
}

h2 { margin: 0; font: 700 1.1rem/1.3 var(--font-heading) }
h2 small { color: var(--dim-chalk); font-size: 0.9rem; font-weight: 400 }
p { margin: 0 }

.prompt { font: italic 1.15rem var(--font-heading); text-align: center }
.refusal { color: #ffb4a6 }

.couple { display: flex; flex-wrap: wrap; align-items: center; justify-content: space-between; gap: 8px 16px }
dl { display: flex; flex-wrap: wrap; gap: 2px 22px; margin: 2px 0 0 }
dl div { display: flex; flex-direction: column-reverse }
dt { color: var(--dim-chalk); font-size: 0.8rem; font-weight: 400 }
dd { margin: 0; color: var(--lamp); font: italic 700 1.2rem/1.2 var(--font-heading) }

.nest { display: grid; gap: 10px; margin: 0; padding: 0 }
.nest li { display: flex; align-items: center; gap: 12px; margin: 0 }
.nest svg { flex: 0 1 62px; min-width: 36px; width: 62px; overflow: visible; animation: appear 0.5s both }
.choices { display: flex; flex-wrap: wrap; gap: 6px; margin-top: 4px }

/* Except on a phone, the two clutches lie side by side. */
@media (min-width: 641px) {
  .nest { grid-template-columns: 1fr 1fr }
  .second { grid-column: 2 }
}
