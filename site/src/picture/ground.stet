// The grass, the pitch that's marked on it, and the hedge.
import shading { Rgb, Vec2, abs, noise, saturate, smoothstep, srgb, vec2, white }
import ../rules/field { bounds }
import ../rules/planner { pitch_length, pitch_width }
import ./paint { Paint, rounded_box, stripes }
import ./scene { Scene }

const half_field = vec2(F32(bounds.length / 2.0), F32(bounds.width / 2.0))
const gravel = srgb(0xb9ad94)
const dark_leaves = srgb(0x16381f)
const bright_leaves = srgb(0x4f8a35)

pub fn color_at(place: Vec2, scene: Scene) -> Rgb {
  // Rotating by a long vector also scales, and the rotation hides the noise's grid.
  tufts = noise(place.rotate(vec2(7, 4)))
  patches = noise(place.rotate(vec2(0.3, 0.2)))
  var paint = Paint {
    pixel: scene.pixel,
    color: scene.look.grass.mix(scene.look.worn_grass, patches).opaque(),
  }

  paint.shadow(stripes(place.x + place.y * 0.3, 5, 2.5), 0.1, darkness: 0.1)

  pitch = rounded_box(scene.pitch.offset_of(place), vec2(pitch_length, pitch_width) / 2, 0.1)
  paint.fill(pitch, gravel)
  paint.fill(abs(pitch) - 0.07, white)

  beyond = rounded_box(place, half_field, 0)
  if beyond > -1 {
    paint_hedge(edit paint, place, beyond, scene.look.beyond_hedge * (0.8 + patches * 0.2))
  }

  paint.color.rgb() * (0.86 + tufts * 0.28)
}

fn paint_hedge(edit paint: Paint, place: Vec2, beyond: F32, farmland: Rgb) {
  furrows = smoothstep(-0.3, 0.3, stripes(place.y + place.x * 0.2, 1.6, 0.6))
  paint.fill(1 - beyond, farmland * (0.75 + furrows * 0.25))

  bushes = noise(place.rotate(vec2(0.8, 0.5)))
  hedge = abs(beyond - 1.3 - bushes * 0.5) - 1.3 - bushes * 0.6
  paint.shadow(hedge - 0.3, 0.6)
  paint.fill(hedge, dark_leaves.mix(bright_leaves, saturate(bushes * -hedge * 0.8)))
}
