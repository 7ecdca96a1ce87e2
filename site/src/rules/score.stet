// How a drive went, in the figures that a player is shown.

// The book takes no drive of over 1,200 meters.
const longest_distance = 12_000

// `distance` is in tenths of a meter.
pub data Score { pulls: Int, bumps: Int, distance: Int }

// A step is 3 centimeters, and a half rounds up.
pub fn distance_of(steps: Size) -> Int {
  claim -5 < result * 10 - steps * 3 <= 5

  (steps * 3 + 5) / 10
}

pub fn Score.slips(self) -> Int { @pulls + @bumps }

pub fn Score.beats(self, other: Score) -> Bool {
  spec more_slips = @pulls + @bumps - other.pulls - other.bumps
  claim result
    == if more_slips != 0 {
      more_slips < 0
    } else if @bumps != other.bumps {
      @bumps < other.bumps
    } else {
      @distance < other.distance
    }

  (@slips(), @bumps, @distance) < (other.slips(), other.bumps, other.distance)
}

pub fn Score.is_too_long(self) -> Bool {
  claim result == (@distance > 12_000)

  @distance > longest_distance
}

pub fn Score.distance_text(self) -> Text { "{(@distance / 10).with_commas()}.{@distance % 10} m" }
