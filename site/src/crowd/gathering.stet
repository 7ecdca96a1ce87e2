// Where people stand.
import math { tau }
import random { Rng }
import shading { Vec2, direction, smoothstep, vec2 }
import ../game/campsites { Campsite }
import ../rules/field { Field, Thing, bounds }
import ../rules/onlookers
import ./outfits { Outfit }
import ./person { Person }

// The crowd stands in staggered rows, which is how to leave the least grass showing.
const columns = 200
const rows = onlookers.at_first / columns
const standing_room = vec2(F32(bounds.length - 0.8), F32(bounds.width - 0.8))

const viewing_distance: F32 = 24

pub fn first_comers(edit rng: Rng, field: Field, campsite: Campsite) -> List<Person> {
  tents = tents_of(field)
  var people = List<Person>()
  for index in 0..onlookers.at_first {
    home = between_tents(place_in_rows(edit rng, index), tents)
    is_on_pitch = field.pitch.distance_to(home.to_f64()) == 0.0
    outfit = if is_on_pitch {
      Outfit.marshal(edit rng)
    } else {
      Outfit.camper(edit rng, home, campsite)
    }

    people.push(Person(edit rng, home, outfit))
  }

  // People are drawn in order, and hats that overlapped in rows would look like roof tiles.
  rng.shuffle(edit people)
  people
}

// They wait in the nearest tents, and then run out one by one for a good view of `scene`.
pub fn latecomers(edit rng: Rng, field: Field, scene: Vec2, count: Size) -> List<Person> {
  tents = tents_of(field).sorted_by(tent => (tent - scene).length())
  var people = List<Person>()
  while people.size < count {
    offset = direction(F32(rng.float()) * tau) * (F32(rng.float().sqrt()) * viewing_distance)
    home = between_tents(scene + offset, tents)
    if (home / standing_room).max_abs_component() > 0.5 { continue }
    person = Person(edit rng, home, Outfit.sleeper(edit rng))
    tent = tents[rng.below(min(tents.size, 6))]
    people.push(Person { ..person, at: tent, seconds_indoors: F32(rng.float()) * 3.5 })
  }

  people
}

fn tents_of(field: Field) -> List<Vec2> {
  field.hazards.filter(hazard => hazard.thing == :tent).map(tent => tent.at.to_f32())
}

fn place_in_rows(edit rng: Rng, index: Int) -> Vec2 {
  (column, row) = (index % columns, index / columns)
  jostle = vec2(F32(rng.float()), F32(rng.float())) * 0.44
  cell = vec2(F32(column) + F32(row % 2) / 2, F32(row) + 0.28) + jostle
  (cell / vec2(F32(columns), F32(rows)) - 0.5) * standing_room
}

// Each tent pushes the people around it outward, by enough to make room for its own area.
fn between_tents(place: Vec2, tents: [Vec2]) -> Vec2 {
  radius = F32(Thing.tent.radius)
  var moved = place
  for tent in tents {
    distance = (moved - tent).length()
    if distance > radius * 3 { continue }
    push = (distance.hypot(radius) - distance) * smoothstep(radius * 3, radius, distance)
    moved += (moved - tent).normalize_or_zero() * push
  }

  moved
}
