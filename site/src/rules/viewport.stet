// Which part of the family chart is in its frame. At a scale of 1 the whole chart just fits, in a
// picture that's as wide as the frame and as tall as the chart.
import extra/zoomable/zoom { Zoom }
import ./layout { Layout, Point, plate_bottom, plate_top, plate_width }

// The room that's left between a snail and the frame's edge, in the chart's units.
const margin = 6

// In pixels.
pub data Frame { width: F64, height: F64 }

// The pixels in one of the chart's units, at a scale of 1.
fn unit(plan: Layout, frame: Frame) -> F64 {
  min(frame.width / F64(plan.width), frame.height / F64(plan.height))
}

// The scale at which one snail fills the frame. Any closer, and it couldn't be wholly in view.
pub fn closest_scale(plan: Layout, frame: Frame) -> F64 {
  (width, height) = (plate_width + 2 * margin, plate_bottom - plate_top + 2 * margin)
  min(frame.width / F64(width), frame.height / F64(height)) / unit(plan, frame)
}

// Moves the view, at the same scale, until the snail that's drawn `at` that point is wholly in it.
pub fn bring_in(view: Zoom, plan: Layout, frame: Frame, at: Point) -> Zoom {
  (width, height) = (frame.width / unit(plan, frame), frame.height / unit(plan, frame))
  across = Axis { picture: width, shown: width / view.scale }
  down = Axis { picture: F64(plan.height), shown: height / view.scale }
  left = F64(at.x - plate_width / 2 - plan.left) + (width - F64(plan.width)) / 2.0
  Zoom(
    scale: view.scale,
    x: across.slide(view.x, left, left + F64(plate_width)),
    y: down.slide(view.y, F64(at.y + plate_top), F64(at.y + plate_bottom)),
  )
}

// How long the picture is in one direction, and how much the frame shows, in the chart's units.
data Axis { picture: F64, shown: F64 }

// `middle` and the result are the view's middle, from 0 to 1 along the picture.
fn Axis.slide(self, middle: F64, start: F64, end: F64) -> F64 {
  // The frame is never drawn past the picture's edge.
  first = max(min(middle * @picture - @shown / 2.0, @picture - @shown), 0.0)
  if start < first { return (start - F64(margin) + @shown / 2.0) / @picture }
  if end > first + @shown { return (end + F64(margin) - @shown / 2.0) / @picture }
  middle
}
