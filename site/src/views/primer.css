.primer { display: grid; gap: 12px; padding: 14px 18px; font-size: 0.92rem; line-height: 1.4 }
p { margin: 0 }
h3 { margin: 0; font: 700 1.05rem/1.3 var(--font-heading) }
ul { margin: 0; padding-inline-start: 18px }
li { margin: 0 0 3px }

.couple { display: grid; grid-template-columns: repeat(auto-fit, minmax(210px, 1fr)); gap: 12px }
.parent { display: grid; gap: 8px; padding: 10px 12px; border: 1px solid var(--rule); border-radius: 10px; background: #fffdf6 }
.choice { display: flex; align-items: center; justify-content: space-between }
.choice strong { font: 700 1.15rem var(--font-heading) }
.young { display: grid; grid-template-columns: repeat(4, 1fr); gap: 4px; text-align: center }
.young svg { display: block; width: 100%; max-width: 56px; margin: 0 auto 2px }
.pair { display: inline-flex; gap: 2px }
.verdict { display: flex; justify-content: center; gap: 6px }
