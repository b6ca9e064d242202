// Snails and their shells. Each is drawn round the origin, to go inside an <svg>.
import ../rules/genes { Coil }
import ../rules/looks { Look }
import ./spiral

// Draws the shapes that every shell shares. A page needs this once.
pub view Shapes() {
  <svg class="shapes" aria-hidden="true">
    <defs>
      <radialGradient id="gloss" cx="0.42" cy="0.25" r="0.8">
        <stop offset="0" stop-color="#fff" stop-opacity="0.55"/>
        <stop offset="0.45" stop-color="#fff" stop-opacity="0"/>
        <stop offset="1" stop-color="#2b1200" stop-opacity="0.4"/>
      </radialGradient>
      <path id="shell-outline" d={spiral.outline}/>
      for i, band in spiral.bands key i { <path id="shell-band-{i}" d={band}/> }
      <g id="shell-relief" fill="none" stroke-linecap="round" stroke-linejoin="round">
        <path d={spiral.shadow} fill="#2b1200" opacity="0.14"/>
        <path d={spiral.ridges} stroke="#2b1200" stroke-width="0.5" opacity="0.16"/>
        <path d={spiral.outline} fill="url(#gloss)"/>
        <path d={spiral.suture} stroke="#3a2110" stroke-width="1.7"/>
        <path d={spiral.lip} stroke="#3a2110" stroke-width="3"/>
      </g>
    </defs>
  </svg>
}

fn mirror(coil: Coil) -> Text {
  if coil == :left { "scale(-1 1)" } else { "scale(1 1)" }
}

pub view Shell(coil: Coil, look: Look) {
  <g class="shell-of" transform={mirror(coil)}><Whorls look={look}/></g>
}

view Whorls(look: Look) {
  <use href="#shell-outline" fill="hsl({look.hue} 68% {look.lightness}%)"/>
  for i in 0..look.bands {
    <use href="#shell-band-{i}" fill="hsl({look.hue - 14} 48% 27%)"/>
  }
  <use href="#shell-relief"/>
}

// The tip of the shell faces us, so a snail heads the way that it coils.
pub view Snail(coil: Coil, look: Look, has_scarf: Bool = false) {
  <g class="snail" transform={mirror(coil)}>
    <ellipse class="ground" cx="-4" cy="20" rx="52" ry="3.5"/>
    <g class="stalk far"><path d="M 44 -14 Q 43 -26 39 -35"/><Eye x={39.0} y={-36.0}/></g>
    <path
      class="body"
      d="M -58 19 Q -40 15 -28 4 L 16 -2 Q 30 0 35 -11 Q 40 -21 49 -17 Q 57 -12 53 -1 Q 49 9 47 13 Q 52 17 47 20 Z"
    />
    <path class="frill" d="M -46 17.5 q 8 -3 15 -1 t 15 0 t 15 0 t 15 0 t 15 0 t 15 -1"/>
    <path class="smile" d="M 46 -5 q 3 2.5 6.5 0.5"/>
    <g class="stalk"><path d="M 48 -14 Q 51 -25 54 -33"/><Eye x={54.5} y={-34.5}/></g>
    if has_scarf {
      <path
        class="scarf"
        d="M 31 -7 Q 39 3 51 3 L 49 9 Q 44 10 40 8 L 38 18 L 32 15 L 35 6 Q 29 3 26 -2 Z"
      />
    }
    <g transform="translate(-9 -17)"><g class="load"><Whorls look={look}/></g></g>
  </g>
}

view Eye(x: F64, y: F64) {
  <circle class="eye" cx={x} cy={y} r="3.8"/>
  <circle class="pupil" cx={x + 0.9} cy={y} r="1.9"/>
}
