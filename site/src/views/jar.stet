// The picture of a jar, and of the clutch that's in it.
import ../rules/genes { Coil }
import ../rules/looks { Look }
import ../rules/tank { Brood }
import ./eggs { Eggs }
import ./snail { Snail }

// Two hatchlings sit on the earth, and the rest on twigs.
const perches = [(46, 96), (114, 96), (54, 69), (118, 69), (46, 42), (106, 42)]

pub view Glass(number: Int, children: view()) {
  <svg viewBox="0 0 160 146" aria-hidden="true">
    <path
      class="glass"
      d="M 30 16 V 22 Q 12 26 12 44 V 132 Q 12 145 26 145 H 134 Q 148 145 148 132 V 44 Q 148 26 130 22 V 16 Z"
    />
    children()
    <path class="shine" d="M 20 46 Q 20 36 28 32 M 20 56 V 84"/>
    <rect class="lid" x="25" y="4" width="110" height="13" rx="4"/>
    <path class="holes" d="M 40 10.5 H 62 M 100 10.5 H 122"/>
    <text class="stamp" x="80" y="14.5">{number}</text>
  </svg>
}

// The hatchlings are drawn in their two parents' colors by turns.
pub view Contents(brood: Brood, coil: Coil?, parents: [Look; 2]) {
  <path
    class="earth"
    d="M 13 104 Q 45 97 80 102 T 147 102 V 132 Q 147 144 134 144 H 26 Q 13 144 13 132 Z"
  />
  if coil is some(hatched) {
    <path class="twigs" d="M 14 78 Q 80 75 146 78 M 14 51 Q 80 48 146 51"/>
    for i in 0..(if brood.is_grown { 0 } else { brood.meals }) {
      <g transform="translate({74 + i * 14} 104) rotate({i * 30 - 15})">
        <g class="sprout"><LettuceLeaf/></g>
      </g>
    }

    for i, (x, y) in perches[..brood.headcount] key i {
      <g transform="translate({x} {y}) scale({if brood.is_grown { 0.43 } else { 0.33 }})">
        <g class="hatchling" style.animation-delay="{i * 110}ms">
          <Snail coil={hatched} look={parents[i % 2]}/>
        </g>
      </g>
    }
  } else {
    <g transform="translate(80 96)"><Eggs/></g>
  }
}

// It stands on the origin.
pub view LettuceLeaf() {
  <path
    class="leaf"
    d="M 0 0 Q -14 -4 -15 -16 Q -26 -22 -20 -34 Q -26 -48 -12 -53 Q -8 -66 2 -61 Q 14 -65 16 -52 Q 27 -46 20 -34 Q 25 -21 14 -15 Q 13 -4 0 0 Z"
  />
  <path
    class="vein"
    d="M 0 0 V -52 M 0 -14 l -10 -12 M 0 -22 l 11 -11 M 0 -32 l -10 -12 M 0 -39 l 8 -9"
  />
}
