// The visitors' book, which has the player's best drive at each site.
import ../rules/entry { Entry }
import ../rules/score { Score }
import ./campsites { Campsite }
import ./game { Game }

pub data Row { number: Size, best: Score? }

// `entries` go by their sites' numbers.
pub type Book { pub readonly entries: Map<Size, Entry> = Map() }
  claim every number, entry in @entries { entry.number == number }
  // No entry is ever lost, or replaced by one that isn't better.
  claim every method { loses_nothing(old self, self) }

spec fn loses_nothing(before: Book, after: Book) -> Bool {
  every number, earlier in before.entries {
    after.entries.get(number) is some(later)
      and (identical(later, earlier) or later.score.beats(earlier.score))
  }
}

pub fn Book.new() -> Book { Book {} }

pub fn Book.best_at(self, number: Size) -> Score? { @entries.get(number)?.score }

// Returns whether it was entered.
pub fn Book.offer(edit self, entry: Entry) -> Bool {
  claim result
    == if old @best_at(entry.number) is some(best) { entry.score.beats(best) } else { true }
  claim if result {
    identical(@entries.get(entry.number), some(entry))
  } else {
    identical(self, old self)
  }

  claim every number: Size {
    number == entry.number or identical(@entries.get(number), (old @entries).get(number))
  }

  if @best_at(entry.number) is some(best) and not entry.score.beats(best) { return false }
  @entries[entry.number] = entry
  true
}

// Offers the drive in a game, and returns whether it's a new best.
pub fn Book.sign(edit self, game: Game) -> Bool {
  spec score = game.drive.score()
  spec is_better = if old @best_at(game.number) is some(best) { score.beats(best) } else { true }
  claim result == (game.is_own_work() and not score.is_too_long() and is_better)
  claim if result { @best_at(game.number) == score } else { identical(self, old self) }

  @offer(game.entry() else return false)
}

// `present` is the site that the player is at.
pub fn Book.rows(self, present: Size) -> List<Row> {
  claim every number: Size {
    result.map(row => row.number).has(number)
      == (number < 6 or @entries.has(number) or number == present)
  }

  claim every row in result { row.best == @best_at(row.number) }
  claim every index in 1..result.size { result[index - 1].number < result[index].number }

  var numbers = Set.of(@entries.keys())
  numbers.add(present)
  for number in 0..Campsite.all.size {
    invariant every other: Size {
      numbers.has(other) == (other < number or @entries.has(other) or other == present)
    }

    numbers.add(number)
  }

  in_order = numbers.keys().sorted()
  rows = in_order.map(number => Row { number, best: @best_at(number) })
  prove rows.map(row => row.number) == in_order
  rows
}
