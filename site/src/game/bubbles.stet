// Finds room in the window for each remark. Anyone could have said it, so a bubble that's in the
// way moves to the nearest speaker who has room, and goes if there's nobody.
import ../rules/field { bounds }
import ../rules/geometry { Point, point }
import ../rules/rig { footprints }
import ./chatter { Remark }
import ./game { Game }
import ./layout { Area, Layout }
import ./near_wince
import ./pointer { middle_of_pitch, pointer_in }

// These are the pixels that a bubble needs beside its words, and above and below them. style.css
// puts it 12 above its speaker, for the tail.
const trimmings = point(6.0, 15.0)

// This many meters are left round the tracks, the rig or the parting, when a bubble keeps off them.
const elbow_room = 0.5

// `speaker` is a place in the field, and shows at the middle of the bottom of `area`.
pub data Bubble { remark: Remark, speaker: Point, area: Area }

// A new remark waits until there's room. `ended` are those that lost it, and don't come back.
pub type Bubbles { pub readonly shown: List<Bubble> = [], ended: List<Remark> = [] }
  // No bubble is in front of another.
  claim every later in 0..@shown.size {
    every earlier in 0..later { @shown[earlier].area.misses(@shown[later].area) }
  }

pub fn Bubbles.new() -> Bubbles { Bubbles {} }

pub fn Bubbles.showing(self, remark: Remark) -> Bubble? {
  @shown.first_where(bubble => bubble.remark == remark)
}

// `sizes` has the pixels that each remark's words take up, by its id. Older remarks choose first.
pub fn Bubbles.arranged(self, game: Game, sizes: Map<Int, Point>) -> Bubbles {
  claim every bubble in result.shown { game.layout.is_clear(bubble.area) }
  claim every bubble in result.shown {
    every area in kept_in_sight(game) { area.misses(bubble.area) }
  }

  var shown = List<Bubble>(), ended = List<Remark>()
  reserved = game.layout.with_covers(kept_in_sight(game))
  for remark in game.chatter.remarks {
    layout = reserved.with_covers(shown.map(bubble => bubble.area))
    size = sizes.get(remark.id) else panic("every remark is measured")
    if @place(remark, size + trimmings, layout, game) is some(bubble) {
      shown.push(bubble)
    } else if @ended.has(remark) or @showing(remark) is not none {
      ended.push(remark)
    }
  }

  Bubbles { shown, ended }
}

fn Bubbles.place(self, remark: Remark, size: Point, layout: Layout, game: Game) -> Bubble? {
  claim if result is some(bubble) { layout.is_clear(bubble.area) }

  if @ended.has(remark) { return none }
  viewport = game.viewport()
  speaker = @showing(remark)?.speaker else remark.at
  to_tail = point(0.0, size.y / 2.0)
  area = Area.around(viewport.pixel_of(speaker) - to_tail, size)
  if layout.is_clear(area) { return Bubble { remark, speaker, area } }
  if @showing(remark) is not none and near_wince.ends_bubble(area, game.alarm, viewport) {
    return none
  }

  // The new speaker has to be inside the hedge, and there's nobody in the parting.
  field = viewport.area_round(bounds.corners(), 0.0)
  within = Area {
    low: layout.window.low.max(field.low - point(size.x / 2.0, size.y)),
    high: layout.window.high.min(field.high + point(size.x / 2.0, 0.0)),
  }

  parting = footprints(game.drive.curve.rigs, 50)
    .map(body => viewport.area_round(body.corners(), elbow_room))
  moved = try Layout { window: within, covers: layout.covers + parting }.room_for(area)
  Bubble { remark, speaker: viewport.place_at(moved.center() + to_tail), area: moved }
}

// Until you park, that's the pointer or the pitch, and any wince. Then it's the rig and its tracks.
fn kept_in_sight(game: Game) -> List<Area> {
  viewport = game.viewport()
  if game.drive.is_parked() {
    tracks =
      game.trail.patches().map(patch => viewport.area_round([patch.low, patch.high], elbow_room))
    bodies = [game.drive.rig.car(), game.drive.rig.caravan()]
    return tracks + bodies.map(body => viewport.area_round(body.corners(), elbow_room))
  }

  pitch = middle_of_pitch(viewport.pixel_of(game.drive.site.field.pitch.center))
  near_wince.reserved_areas(game.alarm, viewport) + [pointer_in(game)?.area else pitch]
}
