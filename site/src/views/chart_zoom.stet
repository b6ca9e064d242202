// Moves the family chart in its frame, to keep in view what the player is looking at.
import page
import extra/zoomable { Zoom }
import ../rules/layout { Layout }
import ../rules/records { Subject }
import ../rules/viewport { Frame, bring_in, closest_scale, readable_view }
import ../state/keeper
import ../state/selection
import ../state/what_if

// The caller keeps the zoom, since the player changes it too, and `on.move` asks for another. It's
// read by a function, as a plain argument wouldn't show one task what the other has just done.
pub helper steer_zoom(plan: Layout, zoom: fn() -> Zoom, on.move: Zoom) {
  live height = plan.height
  live width = plan.width

  // A dead end's entry can be open while the chart leaves it out.
  live subject_at = plan.place_of(selection.subject)

  // The zoom is the page's to choose for as long as it has this scale, and then it's the player's.
  var chosen_scale = 1.0

  // This stands in until the frame has been measured.
  var frame = Frame { width: 500.0, height: 400.0 }

  // The most that the player may zoom in.
  pub live largest_scale = closest_scale(plan, @frame)

  task measure_frame {
    await page.watch_rect(".sheet", found => {
      if found is some(box) and box.width > 0.0 and box.height > 0.0 {
        @frame = Frame { width: box.width, height: box.height }
      }
    })
  }

  // The page takes the zoom back whenever the chart gains or loses a generation.
  task open_at_subject {
    restart on @height

    choose_zoom(0.5, F64(@subject_at?.y else @height) / F64(@height))
  }

  task keep_subject_in_view {
    restart on @frame, @width, @subject_at, what_if.shown, what_if.times_shown

    if zoom().scale == @chosen_scale {
      choose_zoom(zoom().x, zoom().y)
    } else if what_if.shown is not none
        or page.exists("#{element_id(selection.subject)}:focus-visible") {
      on.move(with_subject(zoom()))
    }
  }

  fn choose_zoom(x: F64, y: F64) {
    readable = readable_view(plan, @frame, x, y)
    @chosen_scale = readable.scale
    on.move(with_subject(readable))
  }

  // Slides to the open entry's snail or tag. A clutch's tag comes with the snail that the what-if
  // is about, if there's room for both.
  fn with_subject(take view: Zoom) -> Zoom {
    if what_if.shown?.exception is some(:snail(id))
        and selection.subject is :clutch(clutch)
        and keeper.records.snails.get(id)?.clutch == clutch {
      view = bring_in(view, plan, @frame, :snail(id))
    }

    bring_in(view, plan, @frame, selection.subject)
  }

  pub action follow_focus(subject: Subject) {
    restart if running

    // A press gives the focus too, but then nothing must slide out from under the pointer.
    if page.exists(".opener:active") { return }
    on.move(bring_in(zoom(), plan, @frame, subject))

    // The browser has scrolled the page to where it was before the chart moved.
    await next_draw()
    Window.scroll_into_view(element_id(subject))
  }
}

// The id of a snail or a tag on the chart.
pub fn element_id(subject: Subject) -> HtmlName {
  match subject {
    :snail(id) => "member-{id}"
    :clutch(id) => "clutch-{id}"
  }
}
