// The whole crowd, which lives on the GPU and follows a game.
import gpu
import random
import ../game/game { Game }
import ./gathering
import ./parting
import ./person { Person, Spectacle }

pub type Crowd { pub readonly people: gpu.Buffer<Person> }

pub fn Crowd.new(game: Game) -> Crowd {
  var rng = random.new(game.number)
  Crowd { people: gpu.Buffer.of(gathering.first_comers(edit rng, game.drive.site.field)) }
}

pub fn Crowd.watch(edit self, game: Game, seconds: F32) {
  spectacle = Spectacle(game)
  strips = gpu.Buffer.of(parting.along_curve(game.drive) + parting.around_damage(game.drive))
  @people.each((_, edit person) => person.step(spectacle, strips.items(), seconds))
}
