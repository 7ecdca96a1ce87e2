// Draws a game, from the ground up.
import browser
import graphics { Frame }
import shading { black }
import ./crowd/crowd { Crowd }
import ./crowd/person { Spectacle }
import ./game/game { Game }
import ./picture/campers
import ./picture/flag
import ./picture/ground
import ./picture/light
import ./picture/plumes
import ./picture/props
import ./picture/scene { Scene }
import ./picture/sky
import ./picture/tents
import ./picture/tracks
import ./picture/vehicles

pub fn draw(game: Game, crowd: Crowd, canvas: HTMLCanvasElement) {
  frame = Frame.new(canvas)
  scene = Scene(game, frame.width, frame.height)
  frame.render_to_screen(black, (edit pass) => {
    pass.camera = scene.view
    pass.fill(pixel => ground.color_at(pixel.position_2d(), scene))
    tracks.draw(edit pass, game, scene)
    props.draw(edit pass, game.drive, scene)
    campers.draw(edit pass, crowd.people, Spectacle(game), scene)
    tents.draw(edit pass, game.drive.site.field, scene)
    vehicles.draw(edit pass, scene, game.drive.wheel)
    flag.draw(edit pass, scene)
    plumes.draw(edit pass, game.drive, scene)
    sky.draw(edit pass, scene)
    light.draw(edit pass, game.alarm, scene)
  })
}
