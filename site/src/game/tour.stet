// The tour goes from site to site. Until somebody touches the controls, the warden drives it.
import ./driver { Control }
import ./game { Game }

const seconds_before_warden_offers = 14.0
const seconds_to_admire = 11.0

// `visits` counts the games that have been started.
pub type Tour { pub readonly game: Game, pub readonly visits: Int = 1, has_player: Bool = false }

pub fn Tour.new() -> Tour { Tour { game: Game(0) } }

pub fn Tour.tick(edit self) {
  @game.tick()
  if @has_player { return }
  if @game.seconds_parked > seconds_to_admire {
    @visit(@game.number + 1)
    @game.hand_to_warden()
  } else if @game.time > seconds_before_warden_offers and @game.warden is none {
    @game.hand_to_warden()
  }
}

fn Tour.visit(edit self, number: Size) {
  @game = Game(number)
  @visits += 1
}

pub fn Tour.go_to(edit self, number: Size) {
  @has_player = true
  @visit(number)
}

pub fn Tour.ask_warden(edit self) {
  @go_to(@game.number)
  @game.hand_to_warden()
}

pub fn Tour.look_around(edit self) { @game.is_looking_around = not @game.is_looking_around }

pub fn Tour.hold(edit self, control: Control) {
  @take_wheel()
  @game.driver.hold(control)
}

pub fn Tour.turn_by(edit self, degrees: F64) {
  @take_wheel()
  @game.driver.turn_by(degrees)
}

pub fn Tour.release(edit self, control: Control) { @game.driver.release(control) }

pub fn Tour.release_all(edit self) { @game.driver.release_all() }

fn Tour.take_wheel(edit self) {
  @has_player = true
  @game.dismiss_warden()
}
