.tank {
  overflow: hidden;
  border: 3px solid #0f1713;
  border-radius: 16px;
  box-shadow: 0 0 0 1px #5d7a68, 0 14px 40px #0008;
}

.glass {
  position: relative;
  display: grid;
  grid-template: repeat(2, 1fr) / repeat(4, minmax(0, 1fr));
  height: 320px;
  background: radial-gradient(120% 130% at 45% 0%, #5d9a72 0%, #2c5c45 50%, #17382c 100%);
}

.spot { position: relative; display: grid; justify-items: center; min-height: 0 }

/* The snail's foot is 68% of the way down its row, where the scenery has the branch or the moss. */
.resident { display: grid; grid-template-rows: 71% 29%; justify-items: center; width: 100%; height: 100%; min-height: 0 }
.resident > svg { align-self: end; width: min(100%, 160px); overflow: visible }

.tag {
  align-self: start;
  display: flex;
  align-items: center;
  gap: 6px;
  margin-top: 3px;
  padding: 3px 8px;
  border-radius: 7px;
  background: var(--paper);
  color: var(--ink);
  box-shadow: 0 2px 5px #0006;
}

.name { font: 700 0.95rem/1.2 var(--font-heading) }
