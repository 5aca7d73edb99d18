// What the tests of several topics share.
import pairslots { Move, PairId, PairSlots }

pub fn moved(id: PairId, from: Int, to: Int) -> Move { Move { id, from, to } }

// Whom a mark or a closed slot keeps out.
pub type Whom = left(Int) | right(Int) | everyone

pub fn ban(edit table: PairSlots<Int, Int>, whom: Whom, slots: [Int]) -> List<Move> {
  match whom {
    :left(left) => table.mark_left_away(left, slots)
    :right(right) => table.mark_right_away(right, slots)
    :everyone => table.close_slots(slots)
  }
}

pub fn lift(edit table: PairSlots<Int, Int>, whom: Whom, slots: [Int]) {
  match whom {
    :left(left) => table.lift_left_marks(left, slots)
    :right(right) => table.lift_right_marks(right, slots)
    :everyone => table.reopen_slots(slots)
  }
}

// Makes a table from (left, right, slot) rows, oldest first.
pub fn table_of(slot_count: Size, rows: [(Int, Int, Int)]) -> PairSlots<Int, Int> {
  var table = PairSlots<Int, Int>.new(slot_count)
  for (left, right, slot) in rows { _ = table.add_at(left, right, slot) }
  table
}

// Left key 1 starts a chain of three pairs, and right key 9 one of two.
pub const two_chains = [(1, 11, 0), (2, 11, 1), (2, 12, 0), (3, 9, 1), (3, 13, 0)]

// Left key 1 is only free in slot 0, and right key 0 only in slot 1.
pub const no_short_chain = [
  (1, 3, 1),
  (2, 2, 1),
  (1, 0, 2),
  (4, 1, 0),
  (2, 3, 0),
  (3, 0, 0),
  (3, 1, 1),
]
