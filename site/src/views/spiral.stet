// The paths of a right-coiled shell, centered on its tip. Seen from the tip it grows clockwise, and
// a left-coiled shell is its mirror image.

const lip_radius = 38.0
const lip_degrees = 55.0
const growth_a_turn = 1.85

pub const outline: Text = "M {trace_out(1.0, 1.0)} Z"
pub const suture: Text = "M {trace_out(4.6, 1.0)}"
pub const shadow: Text = strip(0.54, 0.62)
pub const lip: Text = "M {point(0.0, 1.0)} Q {point(-0.03, 0.8)} {point(1.0, 1.0)}"
pub const bands: List<Text> = [strip(0.76, 0.85), strip(0.9, 0.945), strip(0.66, 0.7)]
pub const ridges: Text = List.filled_by(44, i => ridge(F64(i) / 22.0 + 0.02)).join(" ")

// A point that's some turns back from the lip, and some share of the way out from the tip.
fn point(turns_back: F64, share: F64) -> Text {
  radius = share * lip_radius / growth_a_turn.pow(turns_back)
  angle = (lip_degrees - 360.0 * turns_back).to_radians()
  "{(radius * angle.cos()).to_fixed(2)},{(radius * angle.sin()).to_fixed(2)}"
}

fn points(turns: F64, share: F64) -> List<Text> {
  steps = (turns * 36.0).to_int_clamped(1, 1000)
  List.filled_by(steps + 1, i => point(turns * F64(i) / F64(steps), share))
}

fn trace_out(turns: F64, share: F64) -> Text { points(turns, share).reversed().join(" ") }

fn strip(inner: F64, outer: F64) -> Text {
  "M {trace_out(2.8, outer)} {points(2.8, inner).join(" ")} Z"
}

fn ridge(turns_back: F64) -> Text {
  "M {point(turns_back, 0.55)} Q {point(turns_back - 0.025, 0.8)} {point(turns_back, 1.0)}"
}
