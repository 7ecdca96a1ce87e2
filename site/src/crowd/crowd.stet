// The whole crowd, which lives on the GPU and follows a game.
import gpu
import random
import ../game/game { Game }
import ../rules/drive { Drive }
import ../rules/onlookers
import ./gathering
import ./parting
import ./person { Person, Spectacle }

pub type Crowd { pub readonly people: gpu.Buffer<Person> }

pub fn Crowd.new(game: Game) -> Crowd {
  var rng = random.new(game.number)
  Crowd { people: gpu.Buffer.of(gathering.first_comers(edit rng, game.drive.site.field)) }
}

pub fn Crowd.watch(edit self, game: Game, seconds: F32) {
  spectacle = Spectacle(game)
  @admit_latecomers(game.drive)
  strips = gpu.Buffer.of(parting.along_curve(game.drive) + parting.around_damage(game.drive))
  @people.each((_, edit person) => person.step(spectacle, strips.items(), seconds))
}

fn Crowd.admit_latecomers(edit self, drive: Drive) {
  (present, due) = (@people.size, onlookers.count(drive.pulls))
  if present >= due { return }
  var rng = random.new(present)
  caravan = drive.rig.caravan().center.to_f32()
  arriving = gpu.Buffer.of(gathering.latecomers(edit rng, drive.site.field, caravan, due - present))
  @people = gpu.Buffer.filled_by(due, index => {
    if index < present { @people.items()[index] } else { arriving.items()[index - present] }
  })
}
