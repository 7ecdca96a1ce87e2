// The wince is the only warning that a player gets, so whatever is in front of its middle fades.
// What that is depends on the window and on how the words have wrapped, so it has to be measured.
import browser
import ../game/game { Game }
import ../rules/geometry { Point, point }

const overlays = ".sign, .toolbar, .hint, .pedal, .wheel, .flag-pointer, .bubble"

// This many meters round the middle are kept in sight too.
const margin = 1.5

pub fn fade_over_wince(game: Game, canvas: HTMLCanvasElement) {
  area = canvas.get_bounding_client_rect()
  (size, aspect) = (point(area.width, area.height), area.width / area.height)
  middle = game.alarm.map(alarm => game.camera.in_window(alarm.at.to_f64(), aspect) * size)
  reach = margin * size.y / game.camera.visible_size(aspect).y
  for overlay in document.query_selector_all(overlays) {
    is_in_front = middle is some(pixel) and pixels_between(overlay, pixel) < reach
    _ = overlay.toggle_attribute("data-see-through", force: is_in_front)
  }
}

fn pixels_between(element: Element, pixel: Point) -> F64 {
  box = element.get_bounding_client_rect()
  (pixel - pixel.max(point(box.left, box.top)).min(point(box.right, box.bottom))).length()
}
