// Everything is painted in its plain colors, and then the light and the rain are laid over it all.
import graphics { RenderPass }
import shading { Rgb, Vec2, abs, floor, fract, noise, rgb, smoothstep, vec2, white }
import ../game/alarm { Alarm }
import ./scene { Scene }

const lamplight = rgb(1, 0.76, 0.4)

pub fn draw(edit pass: RenderPass, alarm: Alarm?, scene: Scene) {
  pass.fill_with_alpha(:multiply, pixel => {
    vignette = 1 - smoothstep(0.3, 0.85, (pixel.uv - 0.5).length()) * 0.5
    var light = daylight(pixel.position_2d(), scene)
    if scene.look.lamps > 0 {
      light += lamplight * lamps(pixel.position_2d(), alarm, scene)
    }

    (light.min(white) * vignette).opaque()
  })

  if scene.look.rain > 0 {
    pass.fill_with_alpha(
      :alpha,
      pixel => rgb(0.8, 0.9, 1).with_alpha(rain(pixel.position_2d(), scene)),
    )
  }
}

fn daylight(place: Vec2, scene: Scene) -> Rgb {
  sky = place - vec2(0.9, 0.3) * scene.time
  clearness =
    noise(sky.rotate(vec2(0.04, 0.02))) * 0.75 + noise(sky.rotate(vec2(0.08, 0.11))) * 0.25

  // Even the clouds part for the caravan, which keeps the action bright.
  limelight = pool(place - scene.caravan.center, 38) * 0.45
  scene.look.shade.mix(
    scene.look.sunlight,
    smoothstep(-0.06, 0.06, clearness + limelight - scene.look.cloud),
  )
}

// After dark, the rig has its lights on, the pitch is floodlit, and people turn their torches on
// whatever they're wincing at.
fn lamps(place: Vec2, alarm: Alarm?, scene: Scene) -> F32 {
  headlights = beam(scene.car.offset_of(place) - vec2(2, 0))
  reversing_lights = beam(vec2(-2.5, 0) - scene.caravan.offset_of(place))
  pools = pool(place - scene.caravan.center, 10) * 0.4 + pool(place - scene.pitch.center, 9)
  torches: F32 = if alarm is some(wince) { pool(place - wince.at, 7) * 0.7 } else { 0 }
  (headlights + reversing_lights * 0.7 + pools + torches + lanterns(place)) * scene.look.lamps
}

fn pool(offset: Vec2, radius: F32) -> F32 { smoothstep(radius, 0, offset.length()) }

// A beam shines along x.
fn beam(at: Vec2) -> F32 {
  spread = smoothstep(1, 0.4, abs(at.y) / (1.3 + abs(at.x) * 0.45))
  spread * smoothstep(0, 0.6, at.x) * smoothstep(19, 0, at.x)
}

// Somebody has a lantern in each square of nine meters.
fn lanterns(place: Vec2) -> F32 {
  cell = place.rotate(vec2(0.1, 0.05))
  lantern = cell.map(floor) + 0.3 + vec2(chance_in(cell), chance_in(cell + 50)) * 0.4
  pool(cell - lantern, 0.3).powi(2) * chance_in(cell + 90)
}

// Each long, thin cell has at most one streak in it.
fn rain(place: Vec2, scene: Scene) -> F32 {
  slanted = place.rotate(vec2(0.96, -0.28))
  column = slanted.x * 3
  cell = vec2(column, slanted.y * 0.3 - scene.time * 6 + chance_in(vec2(column, 0)) * 9)
  streak = smoothstep(0.16, 0.02, abs(fract(cell.x) - 0.5)) * smoothstep(0.4, 1, fract(cell.y))
  if chance_in(cell) < scene.look.rain * 0.4 { streak * 0.6 } else { 0 }
}

// A random number from 0 to 1, which is the same all over each unit square.
fn chance_in(cell: Vec2) -> F32 { noise(cell.map(floor)) }
