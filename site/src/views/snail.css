.shapes { position: absolute; width: 0; height: 0 }

.ground { fill: #000; opacity: 0.22 }
.body { fill: #dcc9a6; stroke: #4a3620; stroke-width: 1.4; stroke-linejoin: round }
.frill { fill: none; stroke: #b39c74; stroke-width: 1.3; stroke-linecap: round }
.smile { fill: none; stroke: #4a3620; stroke-width: 1.2; stroke-linecap: round }
.scarf { fill: var(--left); stroke: #4a1a14; stroke-width: 1.1; stroke-linejoin: round }
.eye { fill: #fffaf0; stroke: #4a3620; stroke-width: 1 }
.pupil { fill: #24170b }

.stalk path { fill: none; stroke: #d2bd97; stroke-width: 3.4; stroke-linecap: round }
.stalk.far path { stroke: #b39c74 }
.stalk { transform-origin: 46px -14px }

/* A snail only stirs where an element round it sets --stir to an animation's length. */
@media (prefers-reduced-motion: no-preference) {
  .stalk { animation: peer var(--stir, 0s) ease-in-out infinite alternate }
  .stalk.far { animation-direction: alternate-reverse }
  .load { animation: sway calc(var(--stir, 0s) * 1.4) ease-in-out infinite alternate }
}

@keyframes peer { from { rotate: -7deg } to { rotate: 9deg } }
@keyframes sway { from { rotate: -2deg } to { rotate: 2deg } }
