// The car and the caravan. Each is painted in meters from its own center, with x toward its front.
import gpu
import graphics { RenderPass }
import shading { Rgb, Rgba, Vec2, abs, direction, sign, smoothstep, srgb, vec2, white }
import ../rules/rig {
  Wheel, car_length, car_width, caravan_length, caravan_width, drawbar, tow_length, wheelbase,
}
import ./paint { Paint, disc, mirrored, oval, rounded_box, seen_facing, stripes, stroke }
import ./scene { Scene }

const half_car = vec2(car_length, car_width) / 2
const half_caravan = vec2(caravan_length, caravan_width) / 2

const paintwork = srgb(0x1f63c9)
const glass = srgb(0x16283a)
const rubber = srgb(0x1b1b1e)
const steel = srgb(0xaab2b8)
const cream = srgb(0xfffbf0)
const trim = srgb(0xe8792b)
const tail_light = srgb(0xe02a1e)
const canoe = srgb(0xf5c02e)

pub fn draw(edit pass: RenderPass, scene: Scene, wheel: Wheel) {
  steering = direction(F32(rig.tyre_angle(wheel)))
  pass.draw_quads(
    gpu.Buffer.of([scene.car]),
    :premultiplied,
    car => car.quad(3.4, 2.1),
    (pixel, car) => car_color(car.offset_of(pixel.position_2d()), steering, scene),
  )
  pass.draw_quads(
    gpu.Buffer.of([scene.caravan]),
    :premultiplied,
    caravan => caravan.quad(4.4, 2.8),
    (pixel, caravan) => caravan_color(caravan.offset_of(pixel.position_2d()), scene),
  )
}

// A panel darkens as it curves away toward its edge.
fn curved(color: Rgb, distance: F32) -> Rgb {
  color * (0.6 + 0.4 * smoothstep(0.05, -0.25, distance))
}

fn car_color(at: Vec2, steering: Vec2, scene: Scene) -> Rgba {
  var paint = Paint { pixel: scene.pixel }
  paint.shadow(
    rounded_box(at - seen_facing(scene.look.shadow, scene.car.forward), half_car, 0.5),
    0.2,
  )

  front_hub = vec2(wheelbase / 2, sign(at.y) * 0.86)
  paint.fill(tyre(seen_facing(at - front_hub, steering)), rubber)
  paint.fill(tyre(mirrored(at) - vec2(-wheelbase / 2, 0.86)), rubber)

  body = rounded_box(at, half_car, if at.x > 0 { 0.5 } else { 0.28 })
  paint.fill(oval(mirrored(at) - vec2(0.7, 0.98), vec2(0.08, 0.15)), paintwork)
  paint.fill(body, curved(paintwork, body))
  paint.fill(max(body, disc(mirrored(at) - vec2(2.14, 0.64), 0.2)), cream)
  paint.fill(max(body, disc(mirrored(at) - vec2(-2.25, 0.68), 0.2)), tail_light)
  paint_cabin(edit paint, at)
  paint.color
}

fn tyre(at: Vec2) -> F32 { rounded_box(at, vec2(0.38, 0.14), 0.08) }

fn paint_cabin(edit paint: Paint, at: Vec2) {
  bowed = vec2(at.x + at.y * at.y * 0.25 * sign(at.x), at.y)
  paint.fill(rounded_box(bowed - vec2(-0.47, 0), vec2(1.55, 0.76), 0.15), glass * (1.6 + at.y))
  paint.fill(rounded_box(bowed - vec2(-0.65, 0), vec2(1.1, 0.62), 0.12), paintwork.mix(white, 0.06))

  roof_bars = rounded_box(vec2(abs(at.x + 0.65) - 0.6, at.y), vec2(0.04, 0.7), 0.02)
  paint.fill(roof_bars, steel)
  hull = disc(mirrored(at) - vec2(-0.5, -3.7), 4)
  paint.shadow(hull - 0.05, 0.08)
  paint.fill(hull, curved(canoe, hull * 2))
  paint.fill(oval(at - vec2(-0.55, 0), vec2(0.38, 0.17)), rubber)
}

fn caravan_color(at: Vec2, scene: Scene) -> Rgba {
  var paint = Paint { pixel: scene.pixel }
  shadow = seen_facing(scene.look.shadow, scene.caravan.forward)
  paint.shadow(rounded_box(at - shadow * 1.8, half_caravan, 0.4), 0.25)

  tow_ball = vec2(half_caravan.x + drawbar, 0)
  paint.fill(stroke(mirrored(at), vec2(2.6, 0.6), tow_ball, 0.06), steel)
  paint.fill(disc(at - tow_ball, 0.11), rubber)
  paint.fill(disc(at - vec2(2.95, 0), 0.2), trim)
  paint.fill(tyre(mirrored(at) - vec2(tow_ball.x - tow_length, 1.08)), rubber)

  body = rounded_box(at, half_caravan, if at.x > 0 { 0.5 } else { 0.2 })
  paint.fill(body, curved(cream, body))
  paint.fill(max(body, abs(abs(at.y) - 0.92) - 0.07), trim)
  paint.fill(max(body, disc(mirrored(at) - vec2(-2.75, 0.9), 0.24)), tail_light)
  paint_roof(edit paint, at, shadow)
  paint.color
}

fn paint_roof(edit paint: Paint, at: Vec2, shadow: Vec2) {
  ribs = max(stripes(at.y, 0.3, 0.03), rounded_box(at, vec2(2, 0.7), 0))
  paint.fill(ribs, steel, opacity: 0.5)
  windows = rounded_box(vec2(abs(at.x) - 2.38 + at.y * at.y * 0.08, at.y), vec2(0.15, 0.72), 0.1)
  paint.fill(windows, glass * (2 + at.y))

  skylight = at - vec2(0.8, 0)
  paint.shadow(rounded_box(skylight - shadow * 0.25, vec2(0.5, 0.42), 0.1), 0.05, darkness: 0.35)
  paint.fill(rounded_box(skylight, vec2(0.5, 0.42), 0.12), white)
  paint.fill(rounded_box(skylight, vec2(0.41, 0.33), 0.08), glass.mix(paintwork, 0.4 + at.y) * 2)

  vent = at - vec2(-1.2, 0.25)
  paint.shadow(disc(vent - shadow * 0.25, 0.24), 0.05, darkness: 0.35)
  paint.fill(disc(vent, 0.24), steel)
  paint.fill(disc(vent, 0.15), white)
}
