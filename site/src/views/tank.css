.tank {
  overflow: hidden;
  border: 3px solid #0f1713;
  border-radius: 16px;
  box-shadow: 0 0 0 1px #5d7a68, 0 14px 40px #0008;
}

.glass {
  position: relative;
  display: grid;
  grid-template: repeat(2, 1fr) / repeat(4, minmax(0, 1fr));
  height: clamp(240px, 100dvh - 500px, 400px);
  background: radial-gradient(120% 130% at 45% 0%, #5d9a72 0%, #2c5c45 50%, #17382c 100%);
}

.spot { position: relative; display: grid; justify-items: center; min-height: 0 }

/* The snail's foot is 68% of the way down its row, where the scenery has the branch or the moss. */
.resident {
  display: grid;
  grid-template: 71% 29% / minmax(0, 1fr);
  gap: 0;
  justify-items: center;
  width: 100%;
  height: 100%;
  min-height: 0;
  padding: 0;
  border-radius: 14px;
  background: none;
  animation: appear 0.5s;
}

.resident > svg { align-self: end; width: min(100%, 180px); height: auto; max-height: 92%; overflow: visible }
.resident:hover .tag { background: #fff }
.resident:focus-visible { outline: 2px solid #fff; outline-offset: -4px }
.resident[aria-pressed=true] { background: radial-gradient(closest-side, #ffe9a0b0, transparent) }
.resident[aria-pressed=true] .tag { box-shadow: 0 0 0 3px var(--lamp), 0 2px 8px #0008 }

.paired { position: absolute; top: -10px; right: -9px; color: #a82b4b; animation: appear 0.5s }
.paired :global(svg) { fill: #ff8fab }

.tag {
  position: relative;
  align-self: start;
  display: flex;
  align-items: center;
  gap: 6px;
  margin-top: 3px;
  padding: 3px 8px 3px 6px;
  border-left: 7px solid var(--tape, var(--paper));
  border-radius: 7px;
  background: var(--paper);
  color: var(--ink);
  box-shadow: 0 2px 5px #0006;
}

.odds, .guess { color: var(--pencil); font-size: 0.75rem; font-style: italic; white-space: nowrap }
.guess { display: inline-flex; align-items: center; justify-content: center; gap: 2px; font-weight: 600 }
.name { font: 700 0.95rem/1.2 var(--font-heading) }

.collect { align-self: center; margin-bottom: 18px; border-style: dashed }

/* Where a spot is too narrow for the whole tag on one line, the odds go under the name. */
@media (max-width: 800px), (min-width: 1021px) and (max-width: 1240px) {
  .glass { min-height: 290px }
  .tag { display: grid; grid-template-columns: auto auto; gap: 0 6px; margin-top: 0; padding-block: 2px }
  .odds, .guess { grid-column: span 2; line-height: 1.2 }
}

/* On a phone, a tag's name, genes and odds each take a line. */
@media (max-width: 640px) {
  .glass { height: 300px }
  .resident { grid-template-rows: 65% 35% }
  .tag { display: flex; flex-direction: column; gap: 0; padding: 1px 6px 2px 4px; font-size: 0.8rem }
  .name { font-size: 0.82rem; white-space: nowrap }
  .collect { flex-direction: column; gap: 2px; height: auto; margin-inline: 4px; padding: 6px; white-space: normal; line-height: 1.1 }
}
