import ./sample_layouts { layouts }

data Audience { game: Game, bubbles: Bubbles = Bubbles() }

// About what the page makes of each remark, at 7 pixels to a letter.
fn sizes_in(game: Game) -> Map<Int, Point> {
  widest = min(game.layout.window.size().x * 0.36, 320.0)
  Map.of(game.chatter.remarks, remark => {
    letters = F64(remark.words.size) * 7.0
    (
      remark.id,
      point(min(letters + 26.0, widest), (letters / (widest - 26.0)).ceil() * 19.0 + 14.0),
    )
  })
}

fn Audience.pass(edit self, ticks: Int) {
  for _ in 0..ticks { @game.tick() }
  @bubbles = @bubbles.arranged(@game, sizes_in(@game))
}

fn hides(bubble: Bubble, place: Point, game: Game) -> Bool {
  pixel = game.viewport().pixel_of(place)
  bubble.area.low.x <= pixel.x <= bubble.area.high.x
    and bubble.area.low.y <= pixel.y <= bubble.area.high.y
}

test "through a whole visit, every remark finds a speaker, and hides nothing that matters" {
  set_time_limit(4m)
  (site, is_looking_around) = each((0, false), (1, false), (2, true))
  var game = Game(site), moved = 0, said = Set<Int>(), heard = Set<Int>()
  game.is_looking_around = is_looking_around
  game.layout = layouts[each(0..layouts.size)]
  game.hand_to_warden()
  var audience = Audience { game }
  while audience.game.seconds_parked < 10.0 {
    audience.pass(10)
    now = audience.game
    for remark in now.chatter.remarks {
      if audience.bubbles.showing(remark) is not none { heard.add(remark.id) }
      said.add(remark.id)
    }

    var places = now.trail.ruts.map(rut => rut.to.to_f64()) + now.drive.rig.corners()
    if not now.drive.is_parked() {
      places = if pointer_in(now) is none { [now.drive.site.field.pitch.center] } else { [] }
      if now.alarm is some(alarm) { places.push(alarm.at.to_f64()) }
    }

    for bubble in audience.bubbles.shown {
      expect not places.any(place => hides(bubble, place, now))
      expect pointer_in(now) is not some(pointer) or pointer.area.misses(bubble.area)
      expect bounds.distance_to(bubble.speaker) == 0.0
      tail = point(bubble.area.center().x, bubble.area.high.y)
      expect (now.viewport().pixel_of(bubble.speaker) - tail).length() < 0.001
      if bubble.speaker != bubble.remark.at { moved += 1 }
    }
  }

  expect moved > 0 and said.size > 15

  // The last may still be waiting for room.
  expect said.filter(id => not heard.has(id) and id != said.size - 1).is_empty()
}

fn first_remark() -> Audience {
  var audience = Audience { game: Game(0) }
  while audience.bubbles.shown.is_empty() { audience.pass(1) }
  audience
}

test "a bubble stays with its speaker until it's covered, and then stays with the next" {
  var audience = first_remark()
  first = copy audience.bubbles.shown[0]
  expect first.speaker == first.remark.at

  audience.game.layout.covers.push(Area.around(first.area.high, point(20.0, 20.0)))
  audience.pass(0)
  second = copy audience.bubbles.shown[0]
  expect second.speaker != first.speaker
  audience.game.layout.covers.clear()
  audience.pass(0)
  expect audience.bubbles.showing(first.remark)?.speaker == second.speaker
}

test "a bubble that loses its room goes, and doesn't come back" {
  var audience = first_remark()
  remark = copy audience.game.chatter.remarks[0]
  audience.game.layout.covers.push(audience.game.layout.window)
  audience.pass(1)
  audience.game.layout.covers.clear()
  audience.pass(1)
  expect audience.game.chatter.remarks == [remark] and audience.bubbles.showing(remark) is none
}

test "a new remark waits for room" {
  var audience = Audience { game: Game(0) }
  audience.game.layout.covers.push(audience.game.layout.window)
  audience.pass(3 * 60)
  expect audience.game.chatter.remarks.size == 1 and audience.bubbles.shown.is_empty()
  audience.game.layout.covers.clear()
  audience.pass(1)
  expect audience.bubbles.shown.size == 1
}

test "a bubble ends early if it comes to be over a wince" {
  var audience = first_remark()
  remark = copy audience.game.chatter.remarks[0]
  wince =
    audience.game.viewport().pixel_of((audience.game.alarm else panic("no wince")).at.to_f64())

  // It's as though it had been moved there before the wince began.
  speaker = audience.game.viewport().place_at(wince + point(0.0, 20.0))
  audience.bubbles = Bubbles { shown: [Bubble { ..audience.bubbles.shown[0], speaker }] }
  audience.pass(1)
  expect audience.game.chatter.remarks == [remark] and audience.bubbles.showing(remark) is none
}
