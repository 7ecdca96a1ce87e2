// The tyre tracks, and the chalk line that shows where they should have gone.
import gpu
import graphics { RenderPass }
import shading { Quad, Rgb, noise, srgb, white }
import ../game/game { Game }
import ../game/trail { Dash }
import ./paint { Paint, stroke }
import ./scene { Scene }

const mud = srgb(0x54351c)

pub fn draw(edit pass: RenderPass, game: Game, scene: Scene) {
  draw_dashes(edit pass, game.trail.ruts, mud, 0.13, scene)
  if game.drive.is_parked() { draw_dashes(edit pass, game.trail.chalk, white, 0.08, scene) }
}

fn draw_dashes(edit pass: RenderPass, dashes: [Dash], color: Rgb, radius: F32, scene: Scene) {
  pass.draw_quads(
    gpu.Buffer.of(dashes),
    :premultiplied,
    dash => Quad.stroke(dash.from, dash.to, radius * 2),
    (pixel, dash) => {
      var paint = Paint { pixel: scene.pixel }
      roughness = 0.7 + noise(pixel.position_2d() * 5) * 0.5
      paint.fill(
        stroke(pixel.position_2d(), dash.from, dash.to, radius * roughness),
        color * roughness,
      )
      paint.color
    },
  )
}
