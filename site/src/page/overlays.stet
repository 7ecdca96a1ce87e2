// What lies over the canvas. Where each thing is depends on the window and on how its words have
// wrapped, so it has to be measured.
import browser
import ../game/alarm { wince_margin }
import ../game/chatter { Remark }
import ../game/game { Game }
import ../game/layout { Area, Layout }
import ../rules/geometry { Point, point }

const panels = ".sign, .toolbar, .hint, .pedal, .wheel, [role=tooltip]"
const overlays = ".sign, .toolbar, .hint, .pedal, .wheel, .flag-pointer, .bubble"

pub fn measure(canvas: HTMLCanvasElement) -> Layout {
  var covers = List<Area>()
  for panel in document.query_selector_all(panels) { covers.push(area_of(panel)) }

  // The verdict slides up into its place, which is kept for it from the start.
  if document.query_selector(".verdict")?.as<HTMLElement>() is some(verdict) {
    area = area_of(verdict)
    covers.push(Area { ..area, low: point(area.low.x, F64(verdict.offset_top)) })
  }

  Layout(area_of(canvas).size(), covers)
}

// The size of each remark, by its id, whether it's hidden, popping up or showing.
pub fn measure_remarks(remarks: [Remark]) -> Map<Int, Point> {
  Map.of(remarks, remark => {
    element = document.get_element_by_id("remark-{remark.id}")?.as<HTMLElement>()
      else panic("every remark is drawn")
    (remark.id, point(F64(element.offset_width), F64(element.offset_height)))
  })
}

// The wince is the only warning that a player gets, so whatever is in front of its middle fades.
pub fn fade_over_wince(game: Game) {
  middle = game.alarm.map(alarm => game.viewport().pixel_of(alarm.at.to_f64()))
  reach =
    game.viewport().pixel_of(point(wince_margin, 0.0)).x - game.viewport().pixel_of(Point.zero()).x
  for overlay in document.query_selector_all(overlays) {
    is_in_front = middle is some(pixel) and pixels_between(area_of(overlay), pixel) < reach
    _ = overlay.toggle_attribute("data-see-through", force: is_in_front)
  }
}

fn area_of(element: Element) -> Area {
  box = element.get_bounding_client_rect()
  Area { low: point(box.left, box.top), high: point(box.right, box.bottom) }
}

fn pixels_between(area: Area, pixel: Point) -> F64 {
  (pixel - pixel.max(area.low).min(area.high)).length()
}
