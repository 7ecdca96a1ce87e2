// A camper from above, who is mostly hat. Each is painted in meters, with x the way they're facing.
import gpu
import graphics { RenderPass }
import shading { Rgba, Vec2, Vec4, abs, direction, fract, sin, srgb, vec2, white }
import ../crowd/person { Person, Spectacle }
import ./paint { Paint, disc, mirrored, oval, rounded_box, seen_facing, stripes, stroke }
import ./scene { Scene }

// Nothing of a person reaches farther than this from their center.
const reach: F32 = 0.7

const ink = srgb(0x2a1a20)

// Each person is two triangles.
const corners = [vec2(-1, -1), vec2(1, -1), vec2(-1, 1), vec2(-1, 1), vec2(1, -1), vec2(1, 1)]

// A spot on the person who has this index, and the direction of the sun as they see it.
data Spot { index: u32, at: Vec2, sun: Vec2 }

// The crowd is one long list of triangles, since the tests' GPU is very slow to draw 30,000 quads.
pub fn draw(edit pass: RenderPass, people: gpu.Buffer<Person>, spectacle: Spectacle, scene: Scene) {
  count = people.size * corners.size
  pass.draw(
    :triangles,
    count,
    1,
    :premultiplied,
    (number, _) => shadow_corner(try people.items().get(number / corners.size), number, scene),
    (_, at, _) => shadow_color(at, scene),
  )
  pass.draw(
    :triangles,
    count,
    1,
    :premultiplied,
    (number, _) => body_corner(
      try people.items().get(number / corners.size),
      number,
      spectacle,
      scene,
    ),
    (_, spot, _) => body_color(try people.items().get(spot.index), spot, scene),
  )
}

fn shadow_corner(person: Person, number: Size, scene: Scene) -> (Vec4, Vec2) {
  corner = corners[number % corners.size]
  (scene.view.project(person.at + scene.look.shadow * 0.5 + corner * 0.7), corner)
}

fn shadow_color(at: Vec2, scene: Scene) -> Rgba {
  var paint = Paint { pixel: scene.pixel }
  paint.shadow(disc(at, 0.78), 0.22, darkness: 0.6)
  paint.color
}

fn body_corner(person: Person, number: Size, spectacle: Spectacle, scene: Scene) -> (Vec4, Spot) {
  phase = person.temper * 400
  sway = direction(spectacle.time * (0.6 + person.temper) + phase) * 0.02
  waddle = direction(sin(spectacle.time * 15 + phase) * 0.16 * person.hurry)
  facing = person.facing(spectacle).rotate(waddle)
  at = corners[number % corners.size] * reach
  sun = seen_facing(scene.look.shadow.normalize_or_zero() * -1, facing)
  (
    scene.view.project(person.at + sway + at.rotate(facing)),
    Spot { index: u32.wrap(number / corners.size), at, sun },
  )
}

fn body_color(person: Person, spot: Spot, scene: Scene) -> Rgba {
  var paint = Paint { pixel: scene.pixel * 0.8 }
  paint_chair(edit paint, spot.at, person)
  paint.fill(oval(spot.at, vec2(0.21, 0.41)), person.outfit.shirt * 0.7)
  paint_face(edit paint, spot.at - vec2(0.18, 0), person)
  paint_hat(edit paint, spot.at + vec2(person.outfit.brim - 0.21, 0), spot.sun, person)
  paint.color
}

// A deckchair stands behind its owner, and shows in full when it's picked up.
fn paint_chair(edit paint: Paint, at: Vec2, person: Person) {
  lift = person.hurry
  chair = rounded_box(at + vec2(0.2 + lift * 0.27, 0), vec2(0.2, 0.22 + lift * 0.08), 0.03)
  cloth = person.outfit.band.mix(white, paint.coverage(stripes(at.y, 0.2, 0.09)))
  paint.fill(chair, cloth * (0.3 + lift * 0.7))
}

fn paint_face(edit paint: Paint, at: Vec2, person: Person) {
  paint.fill(min(disc(at, 0.2), disc(at - vec2(0.2, 0), 0.045)), person.outfit.skin)
  wears_sunglasses = fract(person.temper * 37) < 0.3
  paint.fill(
    disc(mirrored(at) - vec2(0.085, 0.075), if wears_sunglasses { 0.062 } else { 0.032 }),
    ink,
  )
}

fn paint_hat(edit paint: Paint, at: Vec2, sun: Vec2, person: Person) {
  outfit = person.outfit
  paint.shadow(disc(at + sun * 0.03, outfit.brim), 0.04, darkness: 0.6)
  paint.fill(disc(at, outfit.brim), outfit.hat * (0.82 + at.dot(sun) * 0.4))
  paint.shadow(disc(at + sun * 0.08, 0.17), 0.03, darkness: 0.4)
  paint.fill(disc(at, 0.19), outfit.band * 0.8)
  paint.fill(disc(at + vec2(0.03, 0), 0.16), outfit.hat * (1 + at.dot(sun)))
}
