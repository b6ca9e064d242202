.finds { display: grid; gap: 10px; margin: 0; padding: 14px 18px }
li { display: grid; grid-template-columns: auto 1fr; align-items: center; gap: 12px; margin: 0 }
h3 { margin: 0; font: 700 1.05rem/1.3 var(--font-heading) }
p { margin: 0; color: var(--pencil); font-size: 0.85rem; line-height: 1.3 }
.lesson { color: var(--ink); font-style: italic }

.seal { display: grid; place-items: center; width: 36px; height: 36px; border: 1px dashed; border-radius: 50%; color: var(--pencil) }
.found .seal { border: none; background: var(--lamp); color: var(--ink) }
