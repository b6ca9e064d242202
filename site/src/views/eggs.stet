// A heap of six eggs, which rests on the origin.

const places = [(-19, 0), (0, 1), (19, 0), (-10, -13), (10, -13), (0, -25)]

pub view Eggs() {
  for i, (x, y) in places key i {
    <g class="egg" transform="translate({x} {y})">
      <circle r="9" fill="#f7f1dc" stroke="#a89a72"/>
      <circle cx="-3" cy="-3" r="2.4" fill="#fff"/>
    </g>
  }
}
