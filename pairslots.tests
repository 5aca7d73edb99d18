// Examples of keeping pairs: lookups, chosen slots, removal, pins and ids. The calls that move
// pairs have theirs in tests/.
import ./tests/helpers { moved, table_of }

// The id of the first pair that a table is given is id_of(0), and so on. It's here, and not
// with the other helpers, because an id's number is private.
pub fn id_of(number: Int) -> PairId { PairId { number } }

test "a partner is found from either side" {
  var lessons = PairSlots<Text, Int>.new(3)
  id = lessons.add_at("ann", 7, 2)
  expect lessons.right_of("ann", 2) == 7 and lessons.left_of(7, 2) == "ann"
  expect lessons.id_by_left("ann", 2) == id and lessons.id_by_right(7, 2) == id
  expect lessons.right_of("ann", each(-1, 0, 3)) is none and lessons.left_of(8, 2) is none
  expect lessons.ids() == [id] and lessons.size() == 1
}

test "a chosen slot has to exist, and be free on both sides" {
  var lessons = PairSlots<Text, Int>.new(3)
  id = lessons.add_at("ann", 7, 2)
  before = lessons
  expect lessons.add_at("ann", each(7, 8), 2) fails Clash.left_is_busy(id)
  expect lessons.add_at("bo", 7, 2) fails Clash.right_is_busy(id)
  expect lessons.add_at("bo", 8, each(-1, 3)) fails Clash.no_such_slot
  expect lessons == before
}

test "a left key and a right key are different even if they're equal" {
  var calls = PairSlots<Int, Int>.new(1)
  _ = calls.add_at(1, 2, 0)
  _ = calls.add_at(2, 1, 0)
  _ = calls.add_at(3, 3, 0)
  expect calls.size() == 3
}

test "a removed pair frees both seats, and isn't mistaken for the next one there" {
  var lessons = PairSlots<Text, Int>.new(1)
  first = lessons.add_at("ann", 7, 0)
  expect lessons.remove(first) == Pair<Text, Int> { left: "ann", right: 7, slot: 0 }
  expect lessons.right_of("ann", 0) is none and lessons.left_of(7, 0) is none
  second = lessons.add_at("ann", 7, 0)
  expect lessons.remove(first) is none and lessons.ids() == [second]
}

test "a pinned pair can be removed, and then can't be pinned or unpinned" {
  var table = table_of(1, [(1, 9, 0)])
  table.pin(id_of(0))
  expect table.remove(id_of(0))?.is_pinned == true
  expect table.pin(id_of(0)) fails NoSuchPair {}
  expect table.unpin(id_of(0)) fails NoSuchPair {}
}

test "ids and moves can be printed" {
  expect "{moved(id_of(3), 1, 0)}" == "Move \{ id: #3, from: 1, to: 0 }"
}

test "the same two keys can be paired again, and each pair has its own id" {
  var table = table_of(2, [])
  first = table.add(1, 9).id
  second = table.add(1, 9).id
  _ = table.remove(first)
  expect table.ids() == [second] and table.right_of(1, 1) == 9

  third = table.add(1, 9).id
  expect third != first and third != second
}

// This is one of the limits that README.md states.
test "an id from another table names whichever pair has its number" {
  var monday = table_of(1, [])
  var tuesday = table_of(1, [(2, 8, 0)])
  expect tuesday.remove(monday.add(1, 9).id)?.left == 2
}

// So is this.
test "a table and its copy give out the same ids, and each has only its own pairs" {
  var table = PairSlots<Text, Text>.new(1)
  var other = copy table
  id = table.add("Ann", "7A").id
  expect other.add("Bo", "7B").id == id
  expect table.ids() == [id] and other.ids() == [id]
  expect table.right_of("Ann", 0) == "7A" and table.right_of("Bo", 0) is none
  expect other.right_of("Bo", 0) == "7B" and other.right_of("Ann", 0) is none
}

test "a table with no slots allows empty lists of them, and refuses slot 0" {
  var table = PairSlots<Text, Text>.new(0)
  expect table.close_slots([]) == [] and table.mark_left_away("Ann", []) == []
  expect table.reopen_slots([]) succeeds
  expect table.close_slots([0]) fails NotEmptied.no_such_slot
  expect table.empty_slot(0) fails NotEmptied.no_such_slot
  expect table.trade_slots(0, 0) fails NotTraded.no_such_slot
  expect table.add_at("Ann", "7A", 0) fails Clash.no_such_slot
  expect table.right_of("Ann", 0) is none
}
