// What the jobs share. Each one makes a table, times some calls with `timed`, and checks the
// answers with `check`.
import pairslots { PairSlots }
import random

pub type Table = PairSlots<Int, Int>

// The work returns the number of moves that it made.
pub fn timed<E>(title: Str, work: fn() -> Int fails E) {
  start = Clock.monotonic()
  moves = work()
  Console.print("{title}: {(Clock.monotonic() - start).ms()} ms, {moves.with_commas()} moves")
}

pub fn check(is_right: Bool, otherwise: Str) {
  if not is_right { panic("{otherwise}") }
}

// Returns the number of moves.
pub fn add_all(edit table: Table, pairs: [(Int, Int)]) -> Int {
  var moves = 0
  for (left, right) in pairs { moves += table.add(left, right).moves.size }
  moves
}

// Gives each of `key_count` keys on each side `degree` pairs, in a random order.
pub fn random_pairs(key_count: Size, degree: Size) -> List<(Int, Int)> {
  var rng = random.new(1)
  var lefts = List.filled_by(key_count * degree, at => at % key_count), rights = copy lefts
  rng.shuffle(edit lefts)
  rng.shuffle(edit rights)
  List.filled_by(lefts.size, at => (lefts[at], rights[at]))
}
