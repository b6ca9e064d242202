// The plants behind the snails. The picture is stretched to fit the tank.

const fronds = [
  (20, 16, 1.25), (70, 38, 0.85), (215, -14, 0.8), (250, 20, 1.05), (470, -22, 0.95),
  (505, 10, 0.7), (690, -34, 0.9), (770, -14, 1.3),
]

pub view Scenery() {
  <svg class="scenery" viewBox="0 0 800 320" preserveAspectRatio="none" aria-hidden="true">
    <path class="beam" d="M 250 0 H 400 L 560 320 H 300 Z M 450 0 H 490 L 700 320 H 630 Z"/>
    for i, (x, lean, size) in fronds key i {
      <g
        class="fern"
        class.far={i % 2 == 1}
        transform="translate({x} 300) rotate({lean}) scale({size})"
      >
        <Frond/>
      </g>
    }
    <path
      class="branch"
      d="M 0 106 Q 110 102 230 106 T 470 105 T 800 104 V 134 Q 660 128 560 133 L 520 160 L 508 154 L 526 132 Q 380 128 250 133 T 0 138 Z"
    />
    <path
      class="grain"
      d="M 20 120 q 70 -5 150 0 M 260 121 q 90 -6 190 -2 M 590 118 q 80 -3 190 2"
    />
    <path class="bank far" d="M 0 258 Q 90 236 200 254 T 420 250 T 640 252 T 800 244 V 320 H 0 Z"/>
    <Toadstool x={196.0} size={1.0}/>
    <Toadstool x={212.0} size={0.6}/>
    <Toadstool x={604.0} size={0.8}/>
    <path class="bank" d="M 0 266 Q 110 258 220 265 T 440 264 T 660 265 T 800 262 V 320 H 0 Z"/>
    for i in 0..60 {
      <path class="tuft" d="M {i * 137 % 800} {278 + i * 53 % 40} l -3 -6 m 3 6 v -8 m 0 8 l 3 -6"/>
    }
  </svg>
}

view Frond() {
  <path class="stem" d="M 0 0 V -236"/>
  for i in 0..15 {
    <g transform="translate(0 {-36 - i * 14}) scale({1.0 - F64(i) / 17.0})">
      <path d="M 0 0 Q 22 -22 52 -18 Q 30 4 0 0 Q -22 -22 -52 -18 Q -30 4 0 0 Z"/>
    </g>
  }
}

view Toadstool(x: F64, size: F64) {
  <g transform="translate({x} 266) scale({size})">
    <path class="stipe" d="M -3 0 Q -1 -16 -2 -30 H 3 Q 3 -16 4 0 Z"/>
    <path class="cap" d="M -15 -27 Q 0 -56 16 -27 Q 0 -23 -15 -27 Z"/>
  </g>
}
