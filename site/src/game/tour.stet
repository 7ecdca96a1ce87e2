// The tour goes from site to site. Until somebody touches something, the warden drives it.
import ../rules/drive { is_fresh }
import ../rules/entry { Entry }
import ./attempt { Attempt }
import ./driver { Control, Driver }
import ./game { Game }
import ./layout { Layout }

const seconds_before_warden_offers = 14.0
const seconds_to_admire = 11.0

// What a player holds a control with. A key goes by its place on the keyboard, since its letter can
// change while it's down. A pointer may be on a pedal or on the crowd.
pub type Holder = key(Text) | pointer(Int) | crowd(Int)

// `visits` counts the games that have been started. It's paused while the visitors' book is open.
// It `has_player` from when somebody first touches something.
pub type Tour {
  pub readonly game: Game,
  pub readonly visits: Int = 1,
  pub readonly is_paused: Bool = false,
  pub readonly has_player: Bool = false,
  holds: Map<Holder, Control> = Map(),
}
  // Until somebody drives, the rig waits at the start, where the warden can take it over.
  claim @has_player
    or @game.pilot is :warden(_)
    or (is_fresh(@game.drive)
      and not @game.driver.is_holding(:reverse)
      and not @game.driver.is_holding(:forward))
  // A control is held, and its pedal lit, just while a key or a pointer holds it.
  claim every control: Control {
    @game.driver.is_holding(control) == any _, held in @holds { held == control }
  }
  // No pedal is lit while the warden is driving, so he can't be going against one.
  claim if not @has_player or (@game.pilot is :warden(_) and not @game.drive.is_parked()) {
    @holds.is_empty()
  }
  // Nothing is held during a pause or a replay, and the warden starts after neither.
  claim if @is_paused or @game.is_replaying() { @holds.is_empty() }
  claim if @is_paused or @game.pilot is :replay(_) { @has_player }
  // A press on the crowd never works against Forward.
  claim if @game.driver.is_holding(:forward) {
    every holder, _ in @holds { holder is not :crowd(_) }
  }

pub fn Tour.new(number: Size = 0) -> Tour { Tour { game: Game(number) } }

// The player is partway through, so the warden leaves them to it.
pub fn Tour.restored(attempt: Attempt) -> Tour? {
  Tour { game: try Game.restored(attempt), has_player: true }
}

pub fn Tour.tick(edit self) {
  // Once somebody has played, the tour never moves on, or hands the warden the wheel, by itself.
  claim if old @has_player {
    @has_player
      and identical(@game.drive.site, old @game.drive.site)
      and (@game.pilot is :warden(_)) == (old @game.pilot is :warden(_))
  }

  claim if old @is_paused { identical(self, old self) }

  if @is_paused { return }
  @game.tick()
  if @has_player { return }
  if @game.seconds_parked > seconds_to_admire {
    @visit(Game(@game.number + 1))
    @game.hand_to_warden()
  } else if @game.time > seconds_before_warden_offers and @game.pilot is not :warden(_) {
    @game.hand_to_warden()
  }
}

fn Tour.visit(edit self, take game: Game) {
  proved require is_fresh(game.drive) and (@has_player or game.pilot is not :replay(_))
  proved require every control: Control { not game.driver.is_holding(control) }

  @game = game
  @holds.clear()
  @is_paused = false
  @visits += 1
}

pub fn Tour.lay_out(edit self, take layout: Layout) { @game.layout = layout }

// The warden finishes any site that he has begun, but starts no other.
pub fn Tour.notice_player(edit self) {
  claim @has_player

  @has_player = true
}

pub fn Tour.go_to(edit self, number: Size) {
  claim @has_player

  @notice_player()
  @visit(Game(number))
}

pub fn Tour.watch(edit self, entry: Entry) {
  claim @has_player and not @is_paused
  claim @game.pilot is :replay(replay) and replay.ticks == 0 and identical(replay.entry, entry)

  @notice_player()
  @visit(Game.replaying(entry))
}

pub fn Tour.ask_warden(edit self) {
  claim @has_player and @game.pilot is :warden(warden) and warden.ticks == 0

  @go_to(@game.number)
  @game.hand_to_warden()
}

pub fn Tour.pause(edit self) {
  claim @is_paused and identical(@game.drive, old @game.drive)

  @notice_player()
  @release_all()
  @is_paused = true
}

pub fn Tour.resume(edit self) {
  claim not @is_paused and identical(@game, old @game)

  @is_paused = false
}

pub fn Tour.look_around(edit self) {
  claim @has_player

  @notice_player()
  @game.is_looking_around = not @game.is_looking_around
}

// Forward takes the pedal away from every press on the crowd, whichever came first, so that those
// only steer until they're lifted.
pub fn Tour.hold(edit self, holder: Holder, control: Control) {
  claim @has_player
  claim if old @is_paused { identical(self, old self) }
  claim if holder is not :crowd(_) and not old @is_paused { @game.driver.is_holding(control) }

  if @is_paused { return }
  @take_wheel()
  @game.is_just_back = false
  @holds[holder] = control
  if @holds.any((_, held) => held == :forward) {
    @holds.retain((other, _) => other is not :crowd(_))
  }

  work_controls(edit @game.driver, @holds)
}

pub fn Tour.turn_by(edit self, degrees: F64) {
  claim @has_player
  claim if old @is_paused { identical(self, old self) }

  if @is_paused { return }
  @take_wheel()
  @game.is_just_back = false
  @game.driver.turn_by(degrees)
}

// A control stays held until the last of its holders lets go.
pub fn Tour.release(edit self, holder: Holder) {
  claim @has_player == old @has_player

  @holds.swap_remove(holder)
  work_controls(edit @game.driver, @holds)
}

fn work_controls(edit driver: Driver, holds: Map<Holder, Control>) {
  claim every control: Control {
    driver.is_holding(control) == any _, held in holds { held == control }
  }

  for control in Control.all {
    if holds.any((_, held) => held == control) {
      driver.hold(control)
    } else {
      driver.release(control)
    }
  }
}

pub fn Tour.release_all(edit self) {
  claim @has_player == old @has_player

  @holds.clear()
  @game.driver.release_all()
}

pub fn Tour.take_wheel(edit self) {
  claim @has_player
  claim if old @is_paused { identical(self, old self) }

  // Nobody takes over a replay partway.
  claim if old @game.is_replaying() and not old @is_paused {
    is_fresh(@game.drive) and @game.pilot is not :replay(_) and @game.number == old @game.number
  }

  if @is_paused { return }
  if @game.is_replaying() { @go_to(@game.number) }
  @notice_player()
  @game.dismiss_warden()
}
