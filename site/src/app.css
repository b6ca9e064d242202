.page { max-width: 1560px; margin: 0 auto; padding: 0 20px 20px; background: none; color: var(--chalk) }

header { display: flex; align-items: center; gap: 12px; padding: 12px 0 }
h1 { margin: 0; font: 700 1.7rem/1.1 var(--font-heading) }

main { display: grid; grid-template-columns: minmax(0, 4fr) minmax(0, 3fr); gap: 20px }
.bench { display: grid; gap: 14px; align-content: start }
