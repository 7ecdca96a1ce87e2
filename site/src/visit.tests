// Helpers for tests of the page. A Visit plays a twin of the page's game beside it, so that a test
// knows where in the picture each thing should be.
import test_tabs { BoundingBox, BrowserTab, TestColor, css, in_row, open_blank_tab, wait }
import ./game/driver { Control }
import ./game/drives { Leg }
import ./game/game { Game }
import ./game/layout { Area, Layout }
import ./readings { boxes_in, dialog_count, panels }
import ./rules/field { Thing }
import ./rules/geometry { Point, Rectangle, direction, point }

pub data Visit { tab: BrowserTab, game: Game, window: Point }

pub type Device = mouse | touch_screen

fn blank_tab_on(device: Device) -> BrowserTab {
  tab = open_blank_tab()
  if device == :touch_screen { tab.add_touch_screen() }
  tab
}

// It has no GPU, so the game stands still.
pub fn open_on(device: Device) -> BrowserTab {
  tab = blank_tab_on(device)
  tab.visit("/")
  tab
}

// Nothing is drawn until `pass` asks for a frame, since a test's GPU is slow.
pub fn Visit.new(width: Int = 800, height: Int = 600, device: Device = :mouse) -> Visit {
  tab = blank_tab_on(device)
  tab.add_gpu()
  tab.resize(width, height)
  tab.visit("/")
  tab.set_frame_rate(10)
  tab.set_gpu_drawing(false)
  Visit { tab, game: Game(0), window: point(F64(width), F64(height)) }
}

// At most the last frame is drawn.
pub fn Visit.pass(edit self, time: Duration, is_drawn: Bool = true) {
  @tab.set_gpu_drawing(false)
  wait(time - 100ms)
  @tab.set_gpu_drawing(is_drawn)
  wait(100ms)
  @game.layout = Layout(@window, @boxes(panels).map(area_of))
  for _ in 0..time.ms() * 60 / 1000 { @game.tick() }
}

pub fn Visit.boxes(self, selector: Str) -> List<BoundingBox> { boxes_in(@tab, selector) }

pub fn choose(tab: BrowserTab, site: Str, button: Str) {
  tab.press("b")
  tab.click(in_row(site, button))
  expect dialog_count(tab) == 0
}

fn area_of(box: BoundingBox) -> Area {
  Area { low: point(box.x, box.y), high: point(box.x + box.width, box.y + box.height) }
}

table key_for(control: Control) -> Str {
  :left    => "left"
  :right   => "right"
  :reverse => "down"
  :forward => "up"
}

pub fn Visit.hold(edit self, control: Control, time: Duration, is_drawn: Bool = true) {
  @tab.key_down(key_for(control))
  @game.driver.hold(control)
  @pass(time, is_drawn)
  @tab.key_up(key_for(control))
  @game.driver.release(control)
}

pub fn Visit.resize(edit self, width: Int, height: Int) {
  @tab.resize(width, height)
  @window = point(F64(width), F64(height))
}

pub fn Visit.ask_warden(edit self) {
  @tab.press("p")
  @game = Game(@game.number)
  @game.hand_to_warden()
}

pub fn Visit.skip_to(edit self, number: Size) {
  for _ in @game.number..number { @tab.press("n") }
  @game = Game(number)
}

// The twin doesn't follow this one.
pub fn Visit.drag(self, target: Str, sideways: F64, time: Duration) {
  @tab.point_at(target, 50.0, if target == css("canvas") { 300.0 } else { 30.0 })
  @tab.pointer_down()
  @tab.point_at(target, 50.0 + sideways, 30.0)
  wait(time)
  @tab.pointer_up()
}

// Nothing is drawn. The wheel is turned in two strokes of whole pixels, which stay in the window.
pub fn Visit.follow(edit self, legs: [Leg]) {
  @tab.set_gpu_drawing(false)
  for leg in legs {
    pixels = (leg.wheel - @game.driver.wheel()) * 10 / 14
    for stroke in [pixels / 2, pixels - pixels / 2] { @drag("Steering wheel", F64(stroke), 0s) }
    @game.driver.turn_to(F64(leg.wheel))
    @pass(100ms, is_drawn: false)
    if leg.pedal is some(pedal) {
      @hold(pedal, leg.time, is_drawn: false)
    } else {
      @pass(leg.time, is_drawn: false)
    }
  }
}

pub fn Visit.middle_of_wince(self) -> Point {
  (@game.alarm else panic("nobody is wincing")).at.to_f64()
}

// How many of the elements that match are in front of the middle of the wince.
pub fn Visit.count_over_wince(self, selector: Str) -> Int {
  middle = @pixel_of(@middle_of_wince())
  @boxes(selector)
    .count(box => 0.0 <= middle.x - box.x <= box.width and 0.0 <= middle.y - box.y <= box.height)
}

// Where the one of these is that's nearest the caravan.
pub fn Visit.nearest(self, thing: Thing) -> Point {
  caravan = @game.drive.rig.caravan()
  places =
    @game.drive.site.field.hazards.filter(hazard => hazard.thing == thing).map(hazard => hazard.at)
  places.min_by(place => caravan.distance_to(place)) else panic("the site has none")
}

pub fn Visit.pixel_of(self, place: Point) -> Point {
  @game.camera.in_window(place, @window.x / @window.y) * @window
}

pub fn Visit.color_at(self, place: Point) -> TestColor {
  pixel = @pixel_of(place)
  @tab.color_at(css("canvas"), pixel.x, pixel.y)
}

// The percentage of a disc on the ground whose color passes a test, judged from 50 pixels.
pub fn Visit.percent(self, center: Point, radius: F64, passes: fn(TestColor) -> Bool) -> Int {
  var percent = 0
  for index in 0..50 {
    offset = direction(F64(index) * 2.4) * (radius * (F64(index) / 50.0).sqrt())
    if passes(@color_at(center + offset)) { percent += 2 }
  }

  percent
}

// How many of 20 places along a body's two sides, `gap` meters out from them, show a straw hat.
pub fn Visit.hats_beside(self, body: Rectangle, gap: F64) -> Int {
  var hats = 0
  for index in 0..20 {
    ahead = (F64(index) / 19.0 - 0.5) * body.length * 0.8
    side = if index % 2 == 0 { 1.0 } else { -1.0 }
    if is_straw(@color_at(body.place(ahead, side * (body.width / 2.0 + gap)))) { hats += 1 }
  }

  hats
}

pub fn is_straw(color: TestColor) -> Bool {
  color.r >= color.g > color.b and color.r - color.g < 45 and color.g > 130
}

pub fn is_orange(color: TestColor) -> Bool { color.r > color.g + 50 and color.g > color.b + 50 }

pub fn is_grass(color: TestColor) -> Bool {
  color.g > 110 and color.g > color.r + 25 and color.g > color.b + 60
}

pub fn is_pink(color: TestColor) -> Bool { color.r > color.g + 70 and color.b > color.g + 10 }
pub fn is_red(color: TestColor) -> Bool { color.r > 150 and max(color.g, color.b) < 70 }
pub fn is_dark(color: TestColor) -> Bool { max(color.r, max(color.g, color.b)) < 110 }
pub fn is_violet(color: TestColor) -> Bool { color.b > color.r + 30 and color.r > color.g + 15 }
pub fn is_mud(color: TestColor) -> Bool { 115 > color.r > color.g + 15 and color.g > color.b + 10 }
pub fn is_brass(color: TestColor) -> Bool { color.r > color.g + 25 and color.g > color.b + 70 }
pub fn is_white(color: TestColor) -> Bool { min(color.r, min(color.g, color.b)) > 195 }
pub fn is_blue(color: TestColor) -> Bool { color.b > color.r + 70 and color.b > color.g + 15 }
pub fn is_green(color: TestColor) -> Bool { color.g > color.r + 15 and color.g > color.b + 15 }
