// What the shaders know about one moment.
import shading { Camera2d }
import ../game/game { Game }
import ./looks { Look, look_of }
import ./paint { Pose }

// `pixel` is the width of one, in meters.
pub data Scene {
  time: F32,
  view: Camera2d,
  pixel: F32,
  look: Look,
  car: Pose,
  caravan: Pose,
  pitch: Pose,
}

// `width` and `height` are the picture's, in pixels.
pub fn Scene.new(game: Game, width: Int, height: Int) -> Scene {
  size = game.camera.visible_size(F64(width) / F64(height))
  Scene {
    time: F32(game.time),
    view: Camera2d { top_left: (game.camera.center - size / 2.0).to_f32(), size: size.to_f32() },
    pixel: F32(size.y / F64(height)),
    look: look_of(game.campsite()),
    car: Pose.of(game.drive.rig.car()),
    caravan: Pose.of(game.drive.rig.caravan()),
    pitch: Pose.of(game.drive.site.field.pitch),
  }
}
