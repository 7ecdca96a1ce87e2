// The flag, and the bunting that's strung round the pitch above the marshals' heads.
import gpu
import graphics { RenderPass }
import shading { Quad, Rgba, Vec2, abs, cos, floor, fract, sin, srgb, vec2, white }
import ../rules/planner { flag_setback, pitch_length, pitch_width }
import ./paint { Paint, disc, rounded_box, stroke }
import ./scene { Scene }

const half_pitch = vec2(pitch_length, pitch_width) / 2
const scarlet = srgb(0xe81e1e)
const navy = srgb(0x17306b)

pub fn draw(edit pass: RenderPass, scene: Scene) {
  pass.draw_quads(
    gpu.Buffer.of([scene.pitch]),
    :premultiplied,
    pitch => Quad.square(pitch.center, 9.5),
    (pixel, pitch) => {
      var paint = Paint { pixel: scene.pixel }
      paint_bunting(edit paint, pitch.offset_of(pixel.position_2d()), scene.time)
      paint_flag(
        edit paint,
        pixel.position_2d() - pitch.center + pitch.forward * flag_setback,
        scene,
      )
      paint.color
    },
  )
}

fn paint_bunting(edit paint: Paint, at: Vec2, time: F32) {
  outside = rounded_box(at, half_pitch, 0)
  beyond = at.abs() - half_pitch
  along = (if beyond.x > beyond.y { at.y } else { at.x }) / 0.62
  length = 0.6 + sin(time * 5 + floor(along) * 2) * 0.1
  pennant = max(-outside, abs(fract(along) - 0.5) * 0.62 - (1 - outside / length) * 0.3)
  paint.shadow(abs(outside - 0.25) - 0.35, 0.2, darkness: 0.6)
  paint.fill(
    max(pennant, min(beyond.x, beyond.y)),
    if fract(along / 2) < 0.5 { scarlet } else { white },
  )
  paint.fill(abs(outside) - 0.05, navy)
  paint.fill(disc(beyond, 0.2), navy)
  paint.fill(disc(beyond, 0.11), white)
}

// The pole leans up the picture, since a flag that's seen from straight above is only a line.
fn paint_flag(edit paint: Paint, at: Vec2, scene: Scene) {
  top = vec2(0, -3.6)
  on_cloth = at - vec2(0, -2.55)
  ripple = on_cloth.x * 2.4 - scene.time * 6
  paint.shadow(cloth(on_cloth - scene.look.shadow * 2.5, ripple), 0.2)
  paint.fill(cloth(on_cloth, ripple) - 0.08, white)
  paint.fill(cloth(on_cloth, ripple), scarlet * (0.85 + cos(ripple) * 0.2))
  paint.fill(stroke(at, Vec2.zero(), top, 0.13), navy)
  paint.fill(min(stroke(at, Vec2.zero(), top, 0.06), disc(at - top, 0.19)), white)
}

fn cloth(at: Vec2, ripple: F32) -> F32 {
  max(-at.x, abs(at.y + sin(ripple) * at.x * 0.07) + at.x * 0.3 - 0.95)
}
