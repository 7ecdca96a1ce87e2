// A camper from above, who is mostly hat. Each is painted in meters, with x the way they're facing.
import gpu
import graphics { RenderPass }
import shading {
  Rgb, Rgba, Vec2, Vec4, abs, direction, fract, saturate, sin, smoothstep, srgb, vec2, white,
}
import ../crowd/person { Person, Spectacle }
import ./paint { Paint, disc, mirrored, oval, rounded_box, seen_facing, stripes, stroke }
import ./scene { Scene }

// Nothing of a person reaches farther than this from their center.
const reach: F32 = 0.7

const ink = srgb(0x2a1a20)
const pale_blush = srgb(0xff7fab)
const deep_blush = srgb(0xff1f6e)

// Each person is two triangles.
const corners = [vec2(-1, -1), vec2(1, -1), vec2(-1, 1), vec2(-1, 1), vec2(1, -1), vec2(1, 1)]

// A spot on the person who has this index. `sun` is its direction as they see it, and `blush` is
// the color that they'd turn, which is deepest at the heart of a wince.
data Spot { index: u32, at: Vec2, sun: Vec2, blush: Rgb }

// The crowd is one long list of triangles, since the tests' GPU is very slow to draw 30,000 quads.
pub fn draw(edit pass: RenderPass, people: gpu.Buffer<Person>, spectacle: Spectacle, scene: Scene) {
  count = people.size * corners.size
  pass.draw(
    :triangles,
    count,
    1,
    :premultiplied,
    (number, _) => shadow_corner(try people.items().get(number / corners.size), number, scene),
    (_, at, _) => shadow_color(at, scene),
  )
  pass.draw(
    :triangles,
    count,
    1,
    :premultiplied,
    (number, _) => body_corner(
      try people.items().get(number / corners.size),
      number,
      spectacle,
      scene,
    ),
    (_, spot, _) => body_color(try people.items().get(spot.index), spot, scene),
  )
}

fn shadow_corner(person: Person, number: Size, scene: Scene) -> (Vec4, Vec2) {
  corner = corners[number % corners.size]
  offset = (scene.look.shadow * 0.5 + corner * 0.7) * (1 - person.ease * 0.68)
  (scene.view.project(person.at + offset), corner)
}

fn shadow_color(at: Vec2, scene: Scene) -> Rgba {
  var paint = Paint { pixel: scene.pixel }
  paint.shadow(disc(at, 0.78), 0.22, darkness: 0.6)
  paint.color
}

fn body_corner(person: Person, number: Size, spectacle: Spectacle, scene: Scene) -> (Vec4, Spot) {
  phase = person.temper * 400
  sway = direction(spectacle.time * (0.6 + person.temper) + phase) * 0.02
  waddle = direction(sin(spectacle.time * 15 + phase) * 0.16 * person.hurry)
  facing = person.facing(spectacle).rotate(waddle)
  at = corners[number % corners.size] * reach
  sun = seen_facing(scene.look.shadow.normalize_or_zero() * -1, facing)
  closeness: F32 = if spectacle.alarm is some(alarm) {
    smoothstep(4, 1, (person.at - alarm.at).length())
  } else {
    0
  }

  blush = pale_blush.mix(deep_blush, closeness)

  // From above, someone looks larger when they jump, and smaller when they sit.
  scale = 1 + person.cheer * 0.25 - person.ease * 0.45
  (
    scene.view.project(person.at + sway + at.rotate(facing) * scale),
    Spot { index: u32.wrap(number / corners.size), at, sun, blush },
  )
}

fn body_color(person: Person, spot: Spot, scene: Scene) -> Rgba {
  var paint = Paint { pixel: scene.pixel * 0.8 }
  paint_chair(edit paint, spot.at, person)
  legs = stroke(mirrored(spot.at), vec2(0, 0.1), vec2(0.6 * person.ease, 0.16), 0.08)
  paint.fill(legs, person.outfit.skin)
  paint.fill(oval(spot.at, vec2(0.21, 0.41)), person.outfit.shirt * 0.7)

  // A wince throws the head back, which slides the hat off a face that's turned up at the sky.
  skin = person.outfit.skin.mix(spot.blush, min(person.wince * 1.6, 0.92))
  on_hat = spot.at + vec2(person.outfit.brim - 0.21 + person.wince * 0.27, 0)
  paint_face(
    edit paint,
    (spot.at - vec2(0.18 - person.wince * 0.1, 0)) / (1 + person.wince * 0.5),
    skin,
    person,
  )
  paint_hat(edit paint, on_hat * vec2(1 + person.wince * 0.6, 1), spot.sun, person)
  paint_arms(edit paint, mirrored(spot.at), skin, person)
  paint.color
}

// A deckchair stands behind its owner, and shows in full when it's picked up or sat in.
fn paint_chair(edit paint: Paint, at: Vec2, person: Person) {
  lift = max(person.hurry, person.ease)
  chair = rounded_box(at + vec2(0.2 + lift * 0.27, 0), vec2(0.2, 0.22 + lift * 0.08), 0.03)
  cloth = person.outfit.band.mix(white, paint.coverage(stripes(at.y, 0.2, 0.09)))
  paint.fill(chair, cloth * (0.3 + lift * 0.7))
}

fn paint_face(edit paint: Paint, at: Vec2, skin: Rgb, person: Person) {
  wince = person.wince
  paint.fill(disc(at, 0.225), skin * 0.2, opacity: wince)
  paint.fill(min(disc(at, 0.2), disc(at - vec2(0.2 - wince * 0.1, 0), 0.045)), skin)

  wears_sunglasses = fract(person.temper * 37) < 0.3
  open_eye = disc(mirrored(at) - vec2(0.085, 0.075), if wears_sunglasses { 0.062 } else { 0.032 })
  shut_eye = stroke(mirrored(at), vec2(-0.01, 0.04), vec2(-0.045, 0.11), 0.026)
  paint.fill(if wince < 0.35 { open_eye } else { shut_eye }, ink)

  gritted_teeth = rounded_box(at - vec2(0.1, 0), vec2(0.018, 0.065), 0.018)
  paint.fill(gritted_teeth - 0.028, ink, opacity: wince)
  paint.fill(gritted_teeth, white, opacity: wince)
}

// Hands fly to heads, with the elbows out, or into the air for a cheer.
fn paint_arms(edit paint: Paint, at: Vec2, skin: Rgb, person: Person) {
  raised = smoothstep(0.1, 0.7, max(person.wince, person.cheer))
  if raised == 0 { return }
  shoulder = vec2(0, 0.36)
  elbow = shoulder.mix(vec2(0.12, 0.43), raised)
  hand = shoulder.mix(vec2(-0.17, 0.26).mix(vec2(0.42, 0.52), person.cheer), raised)
  paint.fill(stroke(at, elbow, hand, 0.055), skin * 0.6, opacity: raised)
  paint.fill(disc(at - hand, 0.11), skin * 0.25, opacity: raised)
  paint.fill(disc(at - hand, 0.088), skin.mix(white, 0.3), opacity: raised)
}

fn paint_hat(edit paint: Paint, at: Vec2, sun: Vec2, person: Person) {
  outfit = person.outfit
  paint.shadow(disc(at + sun * 0.03, outfit.brim), 0.04, darkness: 0.6)
  paint.fill(disc(at, outfit.brim), outfit.hat * (0.82 + at.dot(sun) * 0.4))
  paint.shadow(disc(at + sun * 0.08, 0.17), 0.03, darkness: 0.4)
  paint.fill(disc(at, 0.19), outfit.band * 0.8)
  paint.fill(disc(at + vec2(0.03, 0), 0.16), outfit.hat * (1 + at.dot(sun)))
}
