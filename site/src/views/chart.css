/* It's as wide as the notebook, so that the scroll bar of a page that covers it can't resize it. */
.chart { display: grid; grid-template: 1fr auto / minmax(0, 1fr); width: 100cqw }
.covered { visibility: hidden }
.sheet { contain: size; min-height: 160px; margin: 8px 10px 0 }

/* The page is scrolled to a snail or a tag as it gets the focus, so it mustn't still be gliding. */
.sheet :global(.zoomable-picture):has(.opener:focus) { transition: none }

.tree { display: block; width: 100%; height: 100% }
text { fill: var(--ink); text-anchor: middle }

.descent { fill: none; stroke: #b0a283; stroke-width: 1.3 }
.descent.lit { stroke: var(--ink) }
.from-mother { stroke-width: 2.2 }
.from-mother.left { stroke: var(--left) }
.from-father { stroke-dasharray: 3 4 }

.paper { fill: var(--tape); stroke: #0002 }
.title { font: italic 600 12.5px var(--font-heading) }
.verdict { fill: #fff; font: 700 10.5px var(--font-sans) }
.hatched { fill: var(--pencil) }
.hatched.left, .gene.left circle { fill: var(--left); stroke: none }
.hatched.right, .gene.right circle { fill: var(--right); stroke: none }

.opener { cursor: pointer; outline: none; scroll-margin: var(--header-clearance) 0 8px }
.reach { fill: transparent }
.clutch:hover .paper { stroke: var(--pencil) }
.clutch[aria-current=true] .reach { stroke: #d9a520; stroke-width: 1.5 }
.clutch:focus-visible .reach { stroke: var(--ink); stroke-width: 2 }

.plate { fill: var(--paper) }
.member:hover .plate { fill: #fff }
.member[aria-current=true] .plate { fill: #fff8d8; stroke: #d9a520; stroke-width: 1.5 }
.member:focus-visible .plate { stroke: var(--ink); stroke-width: 2 }
.name { font: 700 13px var(--font-heading) }
.gone .portrait { opacity: 0.45 }
.gone .name { fill: var(--pencil); font-style: italic; font-weight: 400 }

.gene circle { fill: none; stroke: var(--pencil); stroke-dasharray: 2 2 }
.gene text { fill: #fff; font: 700 10px var(--font-sans) }
.gene.unknown text { fill: var(--pencil) }

.guess rect { fill: #fffdf6; stroke: var(--pencil); stroke-width: 0.6 }
.guess text { fill: var(--pencil); font: italic 600 12px var(--font-sans) }

.supposing { --what-if: #6b3fa0 }
.supposing .sheet { border-radius: 8px; outline: 2px dashed var(--what-if) }
.supposed rect { fill: #fff; stroke: var(--what-if) }
.supposed.left rect { fill: #e6d8f7 }
.supposed text { fill: var(--what-if); font: italic 700 11.5px var(--font-sans) }

.blot { display: flex; align-items: center; gap: 12px; padding: 6px 18px; background: #efe6f8; color: #42236b }
.blot p { flex: 1; margin: 0; font-size: 0.85rem; line-height: 1.3 }
.blot strong { display: block }

/* The zoom's buttons go beside the legend, where they can't hide a snail. */
.sheet :global(.zoomable-buttons) { inset: calc(100% + 4px) 8px auto auto }

.legend {
  display: flex;
  flex-wrap: wrap;
  align-items: center;
  gap: 0 14px;
  min-height: 2.5rem;
  /* The right is left for the zoom's three buttons, and their margins. */
  padding: 2px calc(6.5rem + 26px) 2px 18px;
  color: var(--pencil);
  font-size: 0.8rem;
}

.legend label { color: inherit; font-size: inherit }
.sample { display: inline-block; width: 22px; margin-inline-end: 5px; border-top: 2px solid; vertical-align: middle }
.sample.dashed { border-top: 1px dashed }

/* A large font on a phone leaves the notebook few letters to a line, so its rows stack. */
@container (max-width: 18.5rem) {
  .legend { display: grid; padding-inline-end: 18px }
  .blot { flex-direction: column; align-items: end; gap: 4px }
}
