// Tents are tall enough to show above the hats. Each is painted with x running toward its door.
import gpu
import graphics { RenderPass }
import shading { Quad, Rgb, Rgba, Vec2, abs, sign, srgb, vec2, white }
import ../rules/field { Field, Thing }
import ./paint { Paint, Pose, disc, seen_facing, stripes, stroke }
import ./scene { Scene }

const radius = F32(Thing.tent.radius)
const canvases = [0x1f9a6c, 0x2f74d0, 0xf0b61e, 0x7a5fd0, 0x12a8c0].map(hex => srgb(u32(hex)))

data Tent { pose: Pose, color: Rgb }

pub fn draw(edit pass: RenderPass, field: Field, scene: Scene) {
  var tents = List<Tent>()
  for index, hazard in field.hazards {
    if hazard.thing != :tent { continue }
    pose = Pose { center: hazard.at.to_f32(), forward: hazard.at.to_f32().normalize_or_zero() * -1 }
    tents.push(Tent { pose, color: canvases[index % canvases.size] })
  }

  pass.draw_quads(
    gpu.Buffer.of(tents),
    :premultiplied,
    tent => Quad.square(tent.pose.center, radius + 1.2),
    (pixel, tent) => tent.color_at(tent.pose.offset_of(pixel.position_2d()), scene),
  )
}

// A ridge tent is a long hexagon.
fn outline(at: Vec2) -> F32 {
  max(abs(at.y) - 1.5, abs(at.x) * 0.89 + abs(at.y) * 0.45 - 1.8)
}

fn Tent.color_at(self, at: Vec2, scene: Scene) -> Rgba {
  var paint = Paint { pixel: scene.pixel }
  shadow = seen_facing(scene.look.shadow, @pose.forward)
  paint.shadow(outline(at - shadow * 1.2), 0.25, darkness: 0.7)
  paint.fill(max(stripes(at.x, 1, 0.04), disc(at, radius)), white)

  is_end = abs(at.x) > 1 + abs(at.y) * 0.18
  slope = if is_end { vec2(sign(at.x) * 0.89, sign(at.y) * 0.45) } else { vec2(0, sign(at.y)) }
  light = 0.78 - slope.dot(shadow.normalize_or_zero()) * 0.35 - abs(at.y) * 0.08
  cloth = @color.mix(white, if is_end { 0.3 } else { paint.coverage(abs(abs(at.y) - 1.2) - 0.08) })
  paint.fill(outline(at), cloth * light)

  door = max(outline(at), abs(at.y) - (at.x - 1) * 0.6)
  paint.fill(door, @color * 0.05)
  paint.fill(stroke(at, vec2(-1, 0), vec2(1, 0), 0.035), @color * 0.25)
  paint.fill(disc(at.abs() - vec2(1, 0), 0.08), white)
  paint.color
}
