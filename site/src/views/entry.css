.entry { display: flex; flex-direction: column; min-height: 190px; padding: 12px 18px 14px; border-top: 1px solid var(--rule); outline: none }

header { display: flex; align-items: center; gap: 12px }
header > svg { flex: none; width: 84px }
header > div { flex: 1; min-width: 0 }
header > button, .gone { flex: none; align-self: start }

h2 { display: flex; flex-wrap: wrap; align-items: center; gap: 2px 10px; margin: 0; font: 700 1.3rem/1.3 var(--font-heading) }
h2 :global(.coil) { font: 600 0.85rem var(--font-sans); letter-spacing: 0 }
h3, .facts dt { margin: 0 0 4px; color: var(--pencil); font: 600 0.7rem var(--font-sans); letter-spacing: 0.07em; text-transform: uppercase }
.origin, .gone { margin: 0; color: var(--pencil); font-size: 0.85rem; line-height: 1.35 }
.gone { font-style: italic }

.findings { display: grid; grid-template-columns: minmax(0, 1fr) 9.125rem; gap: 10px 18px; margin-top: 10px }
.clues { display: grid; gap: 5px; margin: 0; padding: 0 }
.clues li { display: grid; grid-template-columns: auto 1fr; gap: 8px; margin: 0 }
.reason { font-size: 0.88rem; line-height: 1.35 }

.own-findings { flex: 1; display: grid; grid-template-rows: 1fr; gap: 6px; margin-top: 8px }
.tools { display: flex; flex-wrap: wrap; align-items: center; gap: 6px }
.tools h3 { width: 3.1rem; margin: 0 }

.chances { display: grid; gap: 3px; margin: 0; color: var(--pencil); font-size: 0.85rem }
.chances div { display: grid; grid-template-columns: 1.625rem 1fr }
dt { color: inherit; font-weight: 700 }
dd { display: flex; align-items: center; gap: 6px; margin: 0; font-style: italic }

.bar {
  height: 11px;
  border-left: 1px solid;
  background: repeating-linear-gradient(120deg, var(--pencil) 0 1px, transparent 1px 4px);
  transition: width 0.4s;
}

.facts { display: grid; grid-template-columns: repeat(3, minmax(0, 1fr)); gap: 10px 12px; margin: 10px 0 0 }
.facts dt { margin: 0 }
.facts dd { display: block; font-size: 0.92rem; font-style: normal; line-height: 1.3; overflow-wrap: anywhere }

/* On a phone, the odds go under the clues. */
@media (max-width: 640px) {
  .entry { padding-inline: 12px }
  header > svg { width: 56px }
  .findings { grid-template-columns: 1fr }
  .tools > button { padding-inline: 8px }

  /* A clutch's three buttons need the whole row. */
  .for-clutch h3 { display: none }
  .for-clutch > button { flex: auto; padding-inline: 4px }
}

/* A large font on a phone leaves the notebook few letters to a line, so its rows stack. */
@container (max-width: 18.5rem) {
  header { flex-wrap: wrap; row-gap: 4px }
  header > :is(div, h2) { flex: 1 1 60% }
  header > button, .gone { margin-inline-start: auto }
  .findings { grid-template-columns: 1fr }
  .facts { grid-template-columns: repeat(2, minmax(0, 1fr)) }
}
