// Examples of keys that are away and slots that are closed, as a caller meets them.
import pairslots { Added, Clash, NoRoom, NoSuchSlot, NotEmptied, PairSlots }
import ./helpers { moved }

type Table = PairSlots<Text, Text>

test "a closed slot loses its pairs, and takes none until it's reopened" {
  var table = Table.new(3)
  ann = table.add_at("Ann", "7A", 0)
  expect table.close_slots([0, 1]) == [moved(ann, 0, 2)]
  expect table.add("Bo", "7B").slot == 2
  expect table.add_at("Cy", "7C", 1) fails Clash.slot_is_closed
  expect table.empty_slot(0) == []
  expect table.empty_slot(2) fails NotEmptied.stuck(ann, :left_is_full)

  table.reopen_slots([1])
  expect table.closed_slots() == [0]
  expect table.add("Ann", "7B").slot == 1
}

test "a refusal to close leaves every slot open, and every pair where it was" {
  var table = Table.new(3)
  _ = table.add_at("Ann", "7A", 0)
  second = table.add_at("Ann", "7B", 1)
  before = table
  expect table.close_slots([0, 1]) fails NotEmptied.stuck(second, :left_is_full)
  expect table.close_slots([0, 3]) fails NotEmptied.no_such_slot
  expect table.closed_slots() == [] and table == before
}

test "a refusal to close doesn't reopen a slot that was closed already" {
  var table = Table.new(2)
  ann = table.add_at("Ann", "7A", 0)
  _ = table.close_slots([1])
  expect table.close_slots([1, 0]) fails NotEmptied.stuck(ann, :left_is_full)
  expect table.closed_slots() == [1]
}

test "closing names the oldest pinned pair, unless a slot doesn't exist" {
  var table = Table.new(2)
  _ = table.add_at("Ann", "7A", 0)
  older = table.add_at("Bo", "7B", 1)
  table.pin(older)
  table.pin(table.add_at("Cy", "7C", 0))
  expect table.close_slots([0, 1]) fails NotEmptied.pinned(older)
  expect table.close_slots([0, 1, each(-1, 2)]) fails NotEmptied.no_such_slot
}

test "closing and reopening allow repeats, no slots, and what's already so" {
  var table = Table.new(Size(1 << 56))
  last = table.slot_count - 1
  ann = table.add_at("Ann", "7A", last)
  expect table.close_slots([last, 0, last]) == [moved(ann, last, 1)]
  expect table.close_slots([]) == [] and table.close_slots([0]) == []
  table.reopen_slots([])
  table.reopen_slots([5, 5])
  expect table.reopen_slots([0, each(-1, last + 1)]) fails NoSuchSlot {}
  expect table.closed_slots() == [0, last]
}

test "a key with no pairs can be away, and its marks aren't pairs" {
  var table = Table.new(3)
  expect table.mark_left_away("Ann", [2, 0, 2]) == []
  expect table.left_marks("Ann") == [0, 2] and table.right_marks("Ann") == []
  expect table.size() == 0 and table.ids() == [] and table.ids_in(0) == []
  expect table.id_by_left("Ann", 0) is none and table.right_of("Ann", 0) is none

  expect table.add("Ann", "7A").slot == 1
  expect table.add("Ann", "7B") fails NoRoom.left_is_full
  expect table.add_at("Ann", "7B", 0) fails Clash.left_is_away
  table.lift_left_marks("Ann", [0])
  expect table.add("Ann", "7B").slot == 0
}

test "a chain that would put a key where it's away isn't used" {
  var table = Table.new(2)
  ann = table.add_at("Ann", "7A", 0)
  bo = table.add_at("Bo", "7B", 1)
  var unmarked = copy table
  expect unmarked.add("Ann", "7B") is Added { slot: 1, moves, .. } and moves == [moved(bo, 1, 0)]

  _ = table.mark_left_away("Bo", [0])
  expect table.add("Ann", "7B") is Added { slot: 0, moves, .. } and moves == [moved(ann, 0, 1)]
}

test "pins are only the reason if unpinning everything would help" {
  var table = Table.new(2)
  ann = table.add_at("Ann", "7A", 0)
  _ = table.add_at("Bo", "7B", 1)
  _ = table.mark_left_away("Bo", [0])
  _ = table.mark_right_away("7A", [1])
  expect table.add("Ann", "7B") fails NoRoom.keys_are_away
  table.pin(ann)
  expect table.add("Ann", "7B") fails NoRoom.keys_are_away
  table.lift_right_marks("7A", [1])
  expect table.add("Ann", "7B") fails NoRoom.chains_are_pinned
}

test "a slot where a key is away can't be freed for it" {
  var table = Table.new(2)
  _ = table.mark_left_away("Ann", [0])
  _ = table.mark_right_away("7A", [1])
  expect table.add("Ann", "7A") fails NoRoom.keys_are_away
}

test "a class with a full week can have its lessons swapped, unless a pin stops it" {
  var table = Table.new(2)
  ann = table.add_at("Ann", "7A", 0)
  bo = table.add_at("Bo", "7A", 1)
  for (pinned, reason) in [
    (bo, NotEmptied.stuck(ann, :chains_are_pinned)),
    (ann, NotEmptied.pinned(ann)),
  ] {
    var refused = copy table
    refused.pin(pinned)
    before = refused
    expect refused.mark_left_away("Ann", [0]) fails reason
    expect refused.left_marks("Ann") == [] and refused == before
  }

  expect table.mark_left_away("Ann", [0]) == [moved(bo, 1, 0), moved(ann, 0, 1)]
  expect table.id_by_right("7A", 1) == ann and table.id_by_right("7A", 0) == bo
}

test "the oldest pair is put back first, whatever slot it left" {
  var table = Table.new(4)
  older = table.add_at("Ann", "7A", 1)
  newer = table.add_at("Ann", "7B", 0)
  expect table.mark_left_away("Ann", [0, 1]) == [moved(older, 1, 2), moved(newer, 0, 3)]
}

test "a mark outlasts closing, reopening and the key's pairs" {
  var table = Table.new(3)
  ann = table.add_at("Ann", "7A", 0)
  _ = table.mark_right_away("7A", [1])
  expect table.empty_slot(0) == [moved(ann, 0, 2)]
  _ = table.close_slots([1])
  table.reopen_slots([1])
  expect table.right_marks("7A") == [1]
  expect table.add_at("Bo", "7A", 1) fails Clash.right_is_away
  _ = table.remove(ann)
  expect table.right_marks("7A") == [1]
}

test "reopening a slot lifts no mark there, and lifting a mark doesn't reopen it" {
  var table = Table.new(3)
  _ = table.close_slots([0])
  _ = table.mark_left_away("Ann", [0])
  table.reopen_slots([0])
  expect table.add("Ann", "7A").slot == 1
  bo = table.add("Bo", "7B")
  expect bo.slot == 0
  expect table.close_slots([0]) == [moved(bo.id, 0, 1)]

  table.lift_left_marks("Ann", [0])
  expect table.closed_slots() == [0]
  expect table.add_at("Ann", "7C", 0) fails Clash.slot_is_closed
}

test "at a chosen slot, closed comes first, then the left key, and then the right" {
  var table = Table.new(1)
  busy = table.add_at("Ann", "7A", 0)
  _ = table.mark_left_away("Bo", [0])
  _ = table.mark_right_away("7B", [0])
  expect table.add_at("Ann", "7B", 0) fails Clash.left_is_busy(busy)
  expect table.add_at("Bo", each("7A", "7B"), 0) fails Clash.left_is_away
  _ = table.remove(busy)
  _ = table.close_slots([0])
  expect table.add_at("Bo", "7B", 0) fails Clash.slot_is_closed
}

test "a refusal to mark lifts no mark that was there already" {
  var table = Table.new(2)
  ann = table.add_at("Ann", "7A", 0)
  _ = table.mark_right_away("7A", [1])
  before = table
  expect table.mark_right_away("7A", [0, 1]) fails NotEmptied.stuck(ann, :right_is_full)
  expect table.mark_right_away("7A", [0, 2]) fails NotEmptied.no_such_slot
  expect table.lift_right_marks("7A", [1, 2]) fails NoSuchSlot {}
  expect table.right_marks("7A") == [1] and table == before
}

test "marking two slots at once can be refused where one at a time succeeds" {
  var table = Table.new(3)
  ann = table.add_at("Ann", "7A", 0)
  cy = table.add_at("Cy", "7A", 1)
  bo = table.add_at("Bo", "7A", 2)
  _ = table.mark_left_away("Bo", [0])
  expect table.mark_left_away("Ann", [0, 1]) fails NotEmptied.stuck(ann, :keys_are_away)

  for slot in [0, 1] { _ = table.mark_left_away("Ann", [slot]) }
  expect table.ids_in(0) == [cy] and table.ids_in(1) == [bo] and table.ids_in(2) == [ann]
}

test "marking two slots at once can succeed where one at a time is refused" {
  var table = Table.new(3)
  ann = table.add_at("Ann", "7A", 0)
  _ = table.add_at("Cy", "7A", 1)
  bo = table.add_at("Bo", "7A", 2)
  _ = table.mark_left_away("Bo", [1])
  var at_once = copy table
  expect at_once.mark_left_away("Ann", [0, 1]) == [moved(bo, 2, 0), moved(ann, 0, 2)]

  _ = table.mark_left_away("Ann", [0])
  expect table.mark_left_away("Ann", [1]) fails NotEmptied.stuck(ann, :keys_are_away)
}

// This is one of the limits that README.md states.
test "closing two slots at once can be refused where one at a time succeeds" {
  var table = Table.new(5)
  ann_7b = table.add_at("Ann", "7B", 1)
  ann_7a = table.add_at("Ann", "7A", 0)
  bo = table.add_at("Bo", "7A", 2)
  _ = table.mark_left_away("Ann", [3])
  _ = table.mark_right_away("7A", [4])
  expect table.close_slots([0, 1]) fails NotEmptied.stuck(ann_7a, :keys_are_away)
  expect table.closed_slots() == []

  for slot in [0, 1] { _ = table.close_slots([slot]) }
  expect table.ids_in(4) == [ann_7b] and table.ids_in(2) == [ann_7a] and table.ids_in(3) == [bo]
}

// So is this.
test "marks can refuse a pair that a larger reshuffle would make room for" {
  var table = Table.new(3)
  _ = table.add_at("Bo", "7A", 0)
  _ = table.add_at("Bo", "7B", 1)
  _ = table.mark_left_away("Ann", [1, 2])
  _ = table.mark_right_away("7A", [2])
  _ = table.mark_right_away("7B", [0])
  before = table
  expect table.add("Ann", "7A") fails NoRoom.keys_are_away
  expect table == before

  for id in table.ids() { _ = table.remove(id) }
  for (left, right, slot) in [("Ann", "7A", 0), ("Bo", "7A", 1), ("Bo", "7B", 2)] {
    expect table.add_at(left, right, slot) succeeds
  }
}
