svg { display: block; width: 100%; height: auto }

.glass { fill: #cfeee51c; stroke: #cfeee570; stroke-width: 2 }
.shine { fill: none; stroke: #fff; stroke-width: 3; stroke-linecap: round; opacity: 0.3 }
.lid { fill: #a98c55 }
.holes { stroke: #4c3d20; stroke-width: 3; stroke-linecap: round; stroke-dasharray: 0 10 }
.stamp { fill: #2e2410; font: 700 12px var(--font-sans); text-anchor: middle }
.earth { fill: #3f2d1d }
.leaf { fill: #7fb944; stroke: #4c8228; stroke-width: 1.5 }
.vein { fill: none; stroke: #cdeb9c; stroke-width: 2; stroke-linecap: round }
.sprout { animation: appear 0.4s }
.hatchling { --stir: 1.3s; animation: appear 0.5s both }
.twigs { fill: none; stroke: #6d4c31; stroke-width: 3 }
