// Tables with so many pairs that a mark or a trade would run out of time if it did needless work.
import pairslots { NotEmptied, PairSlots }
import ../helpers { moved }

// The test would run out of time if a mark, or its refusal, looked at or copied the whole table.
test "marking a key costs nothing for the other keys' pairs" {
  var table = PairSlots<Int, Int>.new(2)
  ids = List.filled_by(100_000, key => table.add_at(key, key, 0))
  for key, id in ids {
    expect table.mark_left_away(key, [0]) == [moved(id, 0, 1)]
    expect table.mark_right_away(key, [1]) fails NotEmptied.stuck(id, :keys_are_away)
  }
}

// The test would run out of time if each pair that moves looked at the others.
test "a large trade costs no more than its moves" {
  n = 200_000
  var table = PairSlots<Int, Int>.new(2)
  ids = List.filled_by(n, at => table.add_at(at / 2, at / 2, at % 2))
  expect table.trade_slots(0, 1) == List.filled_by(n, at => moved(ids[at], at % 2, 1 - at % 2))
}
