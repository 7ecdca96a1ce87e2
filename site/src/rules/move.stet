// What a driver does in one tick.
import ./rig { Gear, Wheel, full_lock }

// Both pedals at once do nothing. Saved moves depend on the order of these rows.
pub table Pedals | gear: Gear? {
  neither        | none
  reverse        | :reverse
  forward        | :forward
  both           | none
}

pub data Move { wheel: Wheel = 0, pedals: Pedals = :neither, is_step_due: Bool = false }

// A long drive has tens of thousands of moves, so each is saved as one small number.
pub fn Move.packed(self) -> Int {
  claim Move.unpacked(result) == self

  (@wheel + full_lock) * 8 + Int(@pedals) * 2 + (if @is_step_due { 1 } else { 0 })
}

pub fn Move.unpacked(number: Int) -> Move? {
  if number < 0 { return none }
  Move {
    wheel: try Wheel.of(number / 8 - full_lock),
    pedals: Pedals.all[number % 8 / 2],
    is_step_due: number % 2 == 1,
  }
}

// These are in people's browsers, so they mustn't change.
expect Move { wheel: 28, pedals: :reverse, is_step_due: true }.packed() == 4547
expect Move { wheel: -540, pedals: :forward }.packed() == 4
expect [-1, 8648].map(Move.unpacked) == [none, none]
