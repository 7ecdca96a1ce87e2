// A barbecue that's been hit smokes, and a tap sprays, for the rest of the visit.
import gpu
import graphics { RenderPass }
import shading { Quad, Rgba, Vec2, direction, fract, random, smoothstep, srgb, vec2 }
import ../rules/drive { Drive }
import ./scene { Scene }

const puffs_per_plume = 70
const smoke = srgb(0x3a3a42)
const spray = srgb(0xbfe9ff)

data Puff { at: Vec2, radius: F32, color: Rgba }

pub fn draw(edit pass: RenderPass, drive: Drive, scene: Scene) {
  pass.draw_quads(
    gpu.Buffer.of(puffs_from(drive, scene.time)),
    :alpha,
    puff => Quad.square(puff.at, puff.radius),
    (pixel, puff) => puff.color.rgb()
      .with_alpha(puff.color.a * smoothstep(0.5, 0.2, (pixel.uv - 0.5).length())),
  )
}

fn puffs_from(drive: Drive, time: F32) -> List<Puff> {
  var puffs = List<Puff>()
  for hazard in drive.knocked() {
    source = hazard.at.to_f32()
    for index in 0..puffs_per_plume {
      if hazard.thing == :barbecue { puffs.push(wisp(source, index, time)) }
      if hazard.thing == :tap { puffs.push(droplet(source, index, time)) }
    }
  }

  puffs
}

fn wisp(source: Vec2, index: Int, time: F32) -> Puff {
  age = fract(time * 0.16 + random(index))
  drift = vec2(8, 2.7) + direction(F32(index) + age * 3) * 1.3
  Puff {
    at: source + drift * age,
    radius: 0.25 + age * 1.5,
    color: smoke.with_alpha(smoothstep(0.03, 0.15, age) * (1 - age) * 0.4),
  }
}

fn droplet(source: Vec2, index: Int, time: F32) -> Puff {
  age = fract(time * 0.9 + random(index))
  throw = direction(F32(index)) * (1 + random(index + 100) * 2.2)
  Puff {
    at: source + throw * age,
    radius: 0.06 + age * (1 - age) * 0.5,
    color: spray.with_alpha(0.9),
  }
}
