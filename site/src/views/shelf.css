.shelf {
  --left-text: #ff9d8c;
  --right-text: #9ed0ee;
  display: grid;
  grid-template-columns: repeat(4, minmax(0, 1fr));
  gap: 14px 0;
}

.place { min-height: 242px; outline: none; text-align: center }
.stand { border-bottom: 9px solid #7a5636 }
.lucky { background: radial-gradient(closest-side, #ff8a6a66, transparent) }
.vessel { position: relative; width: min(92%, 166px); margin: 0 auto }
.vacant .vessel { opacity: 0.55 }

.sticker {
  position: absolute;
  inset: auto 9% 5%;
  display: flex;
  align-items: center;
  border-radius: 2px;
  background: var(--tape);
  color: var(--ink);
  rotate: -1.5deg;
}

.sticker input {
  width: 100%;
  min-width: 0;
  height: 26px;
  min-height: 0;
  padding: 0 0 0 6px;
  border: none;
  background: none;
  box-shadow: none;
  color: inherit;
  font: italic 600 0.82rem var(--font-heading);
}

.sticker input::placeholder { color: #5c5442; font-weight: 400 }
.sticker button { flex: none; display: grid; place-items: center; width: 24px; height: 26px; font-size: 0.8rem }

p { margin: 0 }
.dim { color: var(--dim-chalk); font-weight: 400 }
.family { margin-top: 8px; font: 700 1rem/1.3 var(--font-heading) }
.jar-status { display: flex; flex-wrap: wrap; justify-content: center; gap: 0 10px; font-size: 0.85rem }
.chance { color: var(--lamp) }
.care { display: flex; flex-wrap: wrap; justify-content: center; gap: 6px; margin: 6px 2px 0 }
.care .lamp { flex: 1 1 5.5rem; max-width: 6.5rem; min-width: 0; padding-inline: 0 }

/* On a phone, the jars stand two to a row. */
@media (max-width: 640px) {
  .shelf { grid-template-columns: repeat(2, minmax(0, 1fr)); gap: 0 }

  /* The places share their rows, so that a small, empty jar stands level with a full one. */
  .place { display: grid; grid-row: span 4; grid-template: subgrid / minmax(0, 1fr); min-height: 0 }
  .place:nth-child(-n + 2) { padding-bottom: 10px }
  .stand { align-self: end }
  .vacant .vessel { width: 48px }
}
