// How many people have come to watch.

pub const at_first = 30_000

const per_pull = 400

// After this many pulls only stragglers are left in the tents. They come one at a time, so that the
// crowd keeps growing and a GPU can still draw it.
const busy_pulls = 50

pub fn count(pulls: Size) -> Int {
  at_first + min(pulls, busy_pulls) * per_pull + max(pulls - busy_pulls, 0)
}

expect [0, 1, 50, 51].map(count) == [30_000, 30_400, 50_000, 50_001]
