// Which part of the family chart is in its frame. At a scale of 1 the whole chart just fits, in a
// picture that's as wide as the frame and as tall as the chart.
import extra/zoomable/zoom { Zoom }
import ./layout { Layout, plate_bottom, plate_top, plate_width, tag_height, tag_reach, tag_width }
import ./records { Subject }

// The room that's left between a snail and the frame's edge, in the chart's units.
const margin = 6

// A name's font is 13 of the chart's units, and this draws it at a little over 11 pixels.
const readable_unit = 0.86

// In pixels.
pub data Frame { width: F64, height: F64 }

// The pixels in one of the chart's units, at a scale of 1.
fn unit(plan: Layout, frame: Frame) -> F64 {
  min(frame.width / F64(plan.width), frame.height / F64(plan.height))
}

// Shows as much of the chart as it can with names that can still be read. Its middle is as near to
// `x` and `y` as the chart's edges allow.
pub fn readable_view(plan: Layout, frame: Frame, x: F64, y: F64) -> Zoom {
  scale = max(readable_unit / unit(plan, frame), 1.0)
  (across, down) = axes(plan, frame, scale)
  Zoom(scale: scale, x: across.within_edges(x), y: down.within_edges(y))
}

// The scale at which one snail fills the frame. Any closer, and it couldn't be wholly in view.
pub fn closest_scale(plan: Layout, frame: Frame) -> F64 {
  (width, height) = (plate_width + 2 * margin, plate_bottom - plate_top + 2 * margin)
  min(frame.width / F64(width), frame.height / F64(height)) / unit(plan, frame)
}

// Moves the view, at the same scale, until a snail or a tag is wholly in it. A dead end that the
// chart leaves out doesn't move it.
pub fn bring_in(view: Zoom, plan: Layout, frame: Frame, subject: Subject) -> Zoom {
  at = plan.place_of(subject) else return view
  (width, top, bottom) = match subject {
    :snail(_) => (plate_width, plate_top, plate_bottom)
    :clutch(_) =>
      (tag_width + 2 * tag_reach, -tag_height / 2 - tag_reach, tag_height / 2 + tag_reach)
  }

  (across, down) = axes(plan, frame, view.scale)
  left = F64(at.x - width / 2 - plan.left) + (across.picture - F64(plan.width)) / 2.0
  Zoom(
    scale: view.scale,
    x: across.slide(view.x, left, left + F64(width)),
    y: down.slide(view.y, F64(at.y + top), F64(at.y + bottom)),
  )
}

// How long the picture is in one direction, and how much the frame shows, in the chart's units.
// A view's middle is from 0 to 1 along the picture.
data Axis { picture: F64, shown: F64 }

fn axes(plan: Layout, frame: Frame, scale: F64) -> (Axis, Axis) {
  (width, height) = (frame.width / unit(plan, frame), frame.height / unit(plan, frame))
  (
    Axis { picture: width, shown: width / scale },
    Axis { picture: F64(plan.height), shown: height / scale },
  )
}

fn Axis.within_edges(self, middle: F64) -> F64 {
  reach = min(@shown / @picture / 2.0, 0.5)
  middle.clamp(reach, 1.0 - reach)
}

// The nearest middle from which all between `start` and `end` is in view. If that's too long to fit
// with its margins, as a tag can be, it's centered.
fn Axis.slide(self, middle: F64, start: F64, end: F64) -> F64 {
  (now, reach) = (middle * @picture, @shown / 2.0)
  if now - reach <= start and end <= now + reach { return middle }
  if end - start + F64(2 * margin) > @shown { return (start + end) / 2.0 / @picture }
  if start < now - reach {
    return @within_edges((start - F64(margin) + reach) / @picture)
  }

  @within_edges((end + F64(margin) - reach) / @picture)
}
