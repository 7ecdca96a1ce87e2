// Gulls, and beach balls that are batted about over the hats. They have no state, and are placed
// afresh for each frame.
import gpu
import graphics { RenderPass }
import shading { Quad, Rgba, Vec2, abs, direction, random, sin, smoothstep, srgb, vec2, white }
import ./paint { Paint, Pose, disc, oval }
import ./scene { Scene }

const gull_count = 16
const ball_count = 26

const slate = srgb(0x8d9cad)
const soot = srgb(0x1c1f26)
const yellow = srgb(0xffc81e)
const blue = srgb(0x1668e0)

// `height` is above the hats, and `phase` is the angle that a gull's wings have reached.
pub data Flier { pose: Pose, height: F32, phase: F32 = 0.0 }

pub fn gull(index: Int, time: F32) -> Flier {
  around = direction(time * (0.2 + random(index + 40) * 0.12) + F32(index))
  center = haunt(index + 100) + around * (14 + random(index + 80) * 8)
  Flier {
    pose: Pose { center, forward: around.perpendicular() },
    height: 5,
    phase: time * 5 + F32(index) * 9,
  }
}

// Balls keep away from the parting, where they could be taken for something to hit.
pub fn ball(index: Int, time: F32, caravan: Pose) -> Flier {
  beat = time * (1.5 + random(index) * 0.5) + F32(index)
  parting = caravan.center - caravan.forward * 4
  offset = haunt(index) + direction(beat * 0.07) * 7 + direction(beat * -0.19) * 3 - parting
  center = parting + offset.normalize_or_zero() * offset.length().hypot(15)
  Flier { pose: Pose { center, forward: direction(beat) }, height: abs(sin(beat)) * 4 }
}

fn haunt(seed: Int) -> Vec2 {
  (vec2(random(seed * 2 + 500), random(seed * 2 + 501)) - 0.5) * vec2(112, 66)
}

pub fn draw(edit pass: RenderPass, scene: Scene) {
  balls = gpu.Buffer.of(List.filled_by(ball_count, index => ball(index, scene.time, scene.caravan)))
  gulls = gpu.Buffer.of(List.filled_by(gull_count, index => gull(index, scene.time)))
  pass.draw_quads(
    balls,
    :premultiplied,
    flier => flier.quad(),
    (pixel, flier) => ball_color(pixel.position_2d(), flier, scene),
  )
  pass.draw_quads(
    gulls,
    :premultiplied,
    flier => flier.quad(),
    (pixel, flier) => gull_color(pixel.position_2d(), flier, scene),
  )
}

// It has room for the longest shadow.
fn Flier.quad(self) -> Quad { Quad.square(@pose.center, 1.5 + @height / 2) }

fn ball_color(place: Vec2, flier: Flier, scene: Scene) -> Rgba {
  var paint = Paint { pixel: scene.pixel }
  paint.shadow(
    disc(place - flier.pose.center - scene.look.shadow * flier.height, 0.6),
    0.15,
    darkness: 0.65,
  )

  (at, radius) = (flier.pose.offset_of(place), 0.5 + flier.height * 0.06)
  from_pole = at / radius - vec2(0.3, 0)
  angle = from_pole.y.atan2(from_pole.x + 1e-6)
  panel = if sin(angle * 4) > 0 { white } else if sin(angle * 2) > 0 { blue } else { yellow }
  paint.fill(disc(at, radius + 0.04), soot, opacity: 0.7)
  paint.fill(disc(at, radius), panel * (1 - (at.length() / radius).powi(4) * 0.4))
  paint.color
}

fn gull_color(place: Vec2, flier: Flier, scene: Scene) -> Rgba {
  var paint = Paint { pixel: scene.pixel }
  on_shadow = flier.pose.offset_of(place - scene.look.shadow * flier.height)
  paint.shadow(min(wings(on_shadow, flier.phase), body(on_shadow)), 0.15)

  at = flier.pose.offset_of(place)
  paint.fill(min(wings(at, flier.phase), body(at)) - 0.045, soot, opacity: 0.85)
  paint.fill(wings(at, flier.phase), slate.mix(soot, smoothstep(0.95, 1.05, abs(at.y))))
  paint.fill(oval(at - vec2(0.6, 0), vec2(0.14, 0.05)), yellow)
  paint.fill(body(at), white)
  paint.color
}

fn body(at: Vec2) -> F32 { oval(at, vec2(0.58, 0.17)) }

// A gull flaps for a while, and then glides.
fn wings(at: Vec2, phase: F32) -> F32 {
  span = 1.35 - (1 + sin(phase)) * 0.17 * smoothstep(0, 0.5, sin(phase / 9))
  along = abs(at.y) / span
  max(abs(at.x - along * (0.9 - along * 1.15)) - 0.2 * (1 - along.powi(3)), abs(at.y) - span)
}
