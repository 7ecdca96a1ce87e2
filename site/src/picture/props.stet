// The small hazards. Each stays out of sight until the rig is almost on it, and is painted in
// units of its own radius.
import gpu
import graphics { RenderPass }
import math { tau }
import shading { Rgba, Vec2, abs, direction, fract, noise, random, smoothstep, srgb, vec2, white }
import ../rules/drive { Drive }
import ../rules/field { Thing }
import ./paint { Paint, Pose, disc, mirrored, oval, rounded_box, stripes, stroke }
import ./scene { Scene }

const iron = srgb(0x23252b)
const steel = srgb(0xc4ccd2)
const brass = srgb(0xe3ac35)
const water = srgb(0x58b8f0)
const ember = srgb(0xff6a1a)
const sausage = srgb(0xb8622c)
const scarlet = srgb(0xe02a1e)
const smock = srgb(0x2860c8)

// A prop's picture reaches this many of its radii from its center.
const reach: F32 = 3.2

data Prop { thing: Thing, pose: Pose, radius: F32, opacity: F32, is_knocked: Bool }

pub fn draw(edit pass: RenderPass, drive: Drive, scene: Scene) {
  pass.draw_quads(
    gpu.Buffer.of(in_sight(drive)),
    :premultiplied,
    prop => prop.pose.quad(prop.radius * reach, prop.radius * reach),
    (pixel, prop) => prop.color_at((pixel.uv * 2 - 1) * reach, scene),
  )
}

fn in_sight(drive: Drive) -> List<Prop> {
  (car, caravan) = (drive.rig.car(), drive.rig.caravan())
  var props = List<Prop>()
  for index, hazard in drive.site.field.hazards {
    is_knocked = drive.bumps.has(:hazard(index))
    opacity: F32 = if is_knocked or drive.is_parked() {
      1
    } else {
      smoothstep(0.7, 0.4, F32(hazard.gap(car, caravan)))
    }

    if opacity == 0 { continue }
    pose = Pose { center: hazard.at.to_f32(), forward: direction(random(index) * tau) }
    props.push(Prop {
      thing: hazard.thing,
      pose,
      radius: F32(hazard.thing.radius),
      opacity,
      is_knocked,
    })
  }

  props
}

fn Prop.color_at(self, at: Vec2, scene: Scene) -> Rgba {
  var paint = Paint { pixel: scene.pixel / @radius }
  match @thing {
    :peg => paint_peg(edit paint, at)
    :tap => paint_tap(edit paint, at, @is_knocked, scene.time)
    :barbecue => paint_barbecue(edit paint, at, @is_knocked, scene.time)
    :gnome => paint_gnome(edit paint, at, @is_knocked)
    // These two are drawn above the crowd, by their own modules.
    :flagpole | :tent => {}
  }

  paint.color * @opacity
}

fn paint_peg(edit paint: Paint, at: Vec2) {
  paint.shadow(disc(at, 1.3), 0.4)
  paint.fill(stroke(at, Vec2.zero(), vec2(2.9, 0.8), 0.17), white)
  paint.fill(disc(at, 1), brass)
  paint.fill(stroke(at, vec2(-0.5, 0), vec2(0.5, 0), 0.25), iron)
}

fn paint_tap(edit paint: Paint, at: Vec2, is_burst: Bool, time: F32) {
  if is_burst {
    ripples = fract(at.length() * 1.2 - time * 1.5) * 0.35
    paint.fill(disc(at, 2.2 + noise(at * 0.7) * 0.9), water.mix(white, ripples), opacity: 0.9)
  }

  paint.shadow(disc(at, 1.15), 0.3)
  paint.fill(rounded_box(at, vec2(0.92, 0.92), 0.4), steel)
  paint.fill(disc(at - vec2(0.4, 0), 0.42), water)
  paint.fill(stroke(at, vec2(-0.35, 0), vec2(0.4, 0), 0.19), brass)
  on_handle = (at + vec2(0.35, 0)).abs()
  paint.fill(stroke(on_handle, Vec2.zero(), vec2(0.33, 0.33), 0.13), smock)
}

fn paint_barbecue(edit paint: Paint, at: Vec2, is_spilled: Bool, time: F32) {
  paint.shadow(disc(at, 1.15), 0.3)
  paint.fill(disc(at, 1), iron)
  paint.fill(disc(at, 0.82), ember * noise(at * 4 + time * 0.6).powi(2))
  paint.fill(max(disc(at, 0.9), stripes(at.x, 0.3, 0.06)), steel)
  for index in 0..3 {
    spilled = at.rotate(direction(F32(index) * 2.3)) - vec2(0.7, 1.4)
    on_sausage = if is_spilled { spilled } else { at - vec2(0, F32(index) * 0.42 - 0.42) }
    paint.fill(stroke(on_sausage, vec2(-0.35, 0), vec2(0.35, 0), 0.14), sausage)
  }
}

fn paint_gnome(edit paint: Paint, at: Vec2, is_beheaded: Bool) {
  paint.shadow(disc(at, 1.1), 0.4)
  paint.fill(disc(mirrored(at) - vec2(-1, 0.3), 0.28), iron)
  paint.fill(oval(at + vec2(0.4, 0), vec2(0.62, 0.7)), smock)
  on_head = if is_beheaded { (at - vec2(1.2, 0.9)).perpendicular() } else { at }
  paint.fill(oval(on_head, vec2(0.6, 0.46)), white)
  paint.fill(disc(on_head - vec2(0.28, 0), 0.3), sausage.mix(white, 0.4))
  paint.fill(max(0.4 - on_head.x, abs(on_head.y) + on_head.x * 0.45 - 0.72), scarlet)
}
