// The whole crowd, which lives on the GPU and follows a game.
import gpu
import random
import ../game/game { Game }
import ../rules/drive { Drive }
import ../rules/onlookers
import ./gathering
import ./parting
import ./person { Person, Spectacle }

pub type Crowd { pub readonly people: gpu.Buffer<Person>, has_seats: Bool = false }

pub fn Crowd.new(game: Game) -> Crowd {
  var rng = random.new(game.number)
  people = gathering.first_comers(edit rng, game.drive.site.field, game.campsite())
  Crowd { people: gpu.Buffer.of(people) }
}

pub fn Crowd.watch(edit self, game: Game, seconds: F32) {
  spectacle = Spectacle(game)
  @admit_latecomers(game.drive)
  if game.drive.is_parked() and not @has_seats { @choose_seats(game) }
  strips = gpu.Buffer.of(parting.along_curve(game.drive) + parting.around_damage(game.drive))
  @people.each((_, edit person) => person.step(spectacle, strips.items(), seconds))
}

fn Crowd.admit_latecomers(edit self, drive: Drive) {
  (present, due) = (@people.size, onlookers.count(drive.pulls))
  if present >= due { return }
  var rng = random.new(present)
  caravan = drive.rig.caravan().center.to_f32()
  arriving = gpu.Buffer.of(gathering.latecomers(edit rng, drive.site.field, caravan, due - present))
  @people = gpu.Buffer.filled_by(due, index => {
    if index < present { @people.items()[index] } else { arriving.items()[index - present] }
  })
}

fn Crowd.choose_seats(edit self, game: Game) {
  strips = gpu.Buffer.of(parting.along_trail(game.drive, game.trail.marks))
  @people.each((_, edit person) => { person.home = parting.make_way(person.home, strips.items()) })
  @has_seats = true
}
