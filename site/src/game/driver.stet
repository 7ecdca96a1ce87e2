// The driver's hands and feet, which turn held keys and drags into a wheel and a run of steps.
import ../rules/move { Pedals }
import ../rules/rig { Gear, Wheel, full_lock }

// The game moves on 60 times a second, and the rig takes at most one step each time.
pub const tick_seconds = 1.0 / 60.0

const seconds_to_full_speed = 0.4

pub type Control = left | right | reverse | forward

// `speed` is in steps a tick, and `owed` is the part of a step that hasn't been taken yet.
pub type Driver {
  held: Set<Control> = Set(),
  degrees: F64 = 0.0,
  seconds_turning: F64 = 0.0,
  speed: F64 = 0.0,
  owed: F64 = 0.0,
}

pub fn Driver.new() -> Driver { Driver {} }

pub fn Driver.hold(edit self, control: Control) { @held.add(control) }

pub fn Driver.release(edit self, control: Control) { @held.swap_remove(control) }

pub fn Driver.release_all(edit self) { @held.clear() }

pub fn Driver.is_holding(self, control: Control) -> Bool { @held.has(control) }

pub fn Driver.turn_to(edit self, degrees: F64) {
  @degrees = degrees.clamp(-F64(full_lock), F64(full_lock))
}

pub fn Driver.turn_by(edit self, degrees: F64) { @turn_to(@degrees + degrees) }

pub fn Driver.wheel(self) -> Wheel { @degrees.round().to_int_clamped(-full_lock, full_lock) }

pub fn Driver.pedals(self) -> Pedals {
  match (@held.has(:reverse), @held.has(:forward)) {
    (false, false) => :neither
    (true, false) => :reverse
    (false, true) => :forward
    (true, true) => :both
  }
}

pub fn Driver.pedal(self) -> Gear? { @pedals().gear }

// Returns whether a step is due in this tick.
pub fn Driver.tick(edit self) -> Bool {
  @feed_wheel()
  if @pedal() is none {
    @speed = 0.0
    return false
  }

  @speed = min(@speed + tick_seconds / seconds_to_full_speed, 1.0)
  @owed += @speed
  if @owed < 1.0 { return false }
  @owed -= 1.0
  true
}

// The wheel starts slowly and gathers speed, so that a tap on a key makes a fine correction.
fn Driver.feed_wheel(edit self) {
  if @held.has(:left) == @held.has(:right) {
    @seconds_turning = 0.0
    return
  }

  @seconds_turning += tick_seconds
  turn = min(70.0 + @seconds_turning * 700.0, 480.0) * tick_seconds
  @turn_by(if @held.has(:left) { -turn } else { turn })
}
