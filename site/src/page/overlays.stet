// What lies over the canvas. Where each thing is depends on the window and on how its words have
// wrapped, so it has to be measured.
import browser
import ../game/chatter { Remark }
import ../game/game { Game }
import ../game/layout { Area, Layout }
import ../game/near_wince
import ../rules/geometry { Point, point }

// These are in both lists below. The verdict is measured apart, and nobody winces once it's there.
const panels = ".sign, .toolbar, .hint, .pedal, .wheel"

// The pointer and the bubbles keep clear of these. A tooltip is only in this list, so it never
// fades.
const covers_to_avoid = "{panels}, [role=tooltip]"

// The pointer and the bubbles are only in this list, or they'd have to keep clear of themselves.
// They try to keep off a wince, but the pointer can't in a window that has no room for it.
const things_to_fade = "{panels}, .flag-pointer, .bubble"

pub fn measure(canvas: HTMLCanvasElement) -> Layout {
  var covers = List<Area>()
  for cover in document.query_selector_all(covers_to_avoid) { covers.push(area_of(cover)) }

  // The verdict slides up into its place, which is kept for it from the start.
  if document.query_selector(".verdict")?.as<HTMLElement>() is some(verdict) {
    area = area_of(verdict)
    covers.push(Area { ..area, low: point(area.low.x, F64(verdict.offset_top)) })
  }

  Layout(area_of(canvas).size(), covers)
}

// The size of each remark, by its id, whether it's hidden, popping up or showing.
pub fn measure_remarks(remarks: [Remark]) -> Map<Int, Point> {
  Map.of(remarks, remark => {
    element = document.get_element_by_id("remark-{remark.id}")?.as<HTMLElement>()
      else panic("every remark is drawn")
    (remark.id, point(F64(element.offset_width), F64(element.offset_height)))
  })
}

pub fn fade_over_wince(game: Game) {
  too_near = near_wince.fading_circle(game.alarm, game.viewport())
  for overlay in document.query_selector_all(things_to_fade) {
    is_in_front = too_near is some(circle) and circle.overlaps(area_of(overlay))
    _ = overlay.toggle_attribute("data-see-through", force: is_in_front)
  }
}

fn area_of(element: Element) -> Area {
  box = element.get_bounding_client_rect()
  Area { low: point(box.left, box.top), high: point(box.right, box.bottom) }
}
