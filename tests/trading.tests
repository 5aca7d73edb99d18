// Examples of trading two slots, as a caller meets them.
import pairslots { NotTraded, Pair, PairSlots }
import ./helpers { moved }

type Table = PairSlots<Text, Text>

test "a trade reports the oldest pair first, and a second one brings them all back" {
  var table = Table.new(3)
  ann = table.add_at("Ann", "7A", 0)
  bo = table.add_at("Bo", "7B", 1)
  cy = table.add_at("Cy", "7C", 0)
  bystander = table.add_at("Ann", "7B", 2)
  before = table
  expect table.trade_slots(0, 1) == [moved(ann, 0, 1), moved(bo, 1, 0), moved(cy, 0, 1)]
  expect table.get(bystander)?.slot == 2
  expect table.trade_slots(1, 0) == [moved(ann, 1, 0), moved(bo, 0, 1), moved(cy, 1, 0)]
  expect table == before
}

test "slots can be traded when every key is full" {
  var table = Table.new(2)
  _ = table.add_at("Ann", "7A", 0)
  _ = table.add_at("Ann", "7B", 1)
  _ = table.add_at("Bo", "7B", 0)
  _ = table.add_at("Bo", "7A", 1)
  expect table.trade_slots(0, 1).map(move => move.id) == table.ids()
  expect table.right_of("Ann", 0) == "7B" and table.left_of("7A", 0) == "Bo"
}

test "either or both of the slots may be empty" {
  var table = Table.new(3)
  ann = table.add_at("Ann", "7A", 2)
  expect table.trade_slots(0, 2) == [moved(ann, 2, 0)]
  expect table.trade_slots(1, 2) == []
  expect table.add("Ann", "7B").slot == 1
}

test "a slot can be traded with itself, if it exists" {
  var table = Table.new(2)
  ann = table.add_at("Ann", "7A", 0)
  expect table.trade_slots(0, 0) == []
  (a, b) = each((0, 2), (-1, 0), (2, 2))
  expect table.trade_slots(a, b) fails NotTraded.no_such_slot
  expect table.get(ann)?.slot == 0
}

test "two pairs of the same keys change places, and keep their ids" {
  var table = Table.new(2)
  older = table.add_at("Ann", "7A", 0)
  newer = table.add_at("Ann", "7A", 1)
  expect table.trade_slots(0, 1) == [moved(older, 0, 1), moved(newer, 1, 0)]
  expect table.id_by_left("Ann", 0) == newer
}

test "marks and closed slots stay where they are" {
  var table = Table.new(4)
  ann = table.add_at("Ann", "7A", 0)
  _ = table.mark_left_away("Cy", [1])
  _ = table.close_slots([3])
  expect table.trade_slots(0, 1) == [moved(ann, 0, 1)]
  expect table.left_marks("Cy") == [1] and table.closed_slots() == [3]
  expect table.add("Cy", "7B").slot == 0
}

test "the oldest pair is first even after removals, and in the last of very many slots" {
  var table = Table.new(Size(1 << 56))
  last = table.slot_count - 1
  gone = table.add_at("Ann", "7A", 0)
  bo = table.add_at("Bo", "7B", last)
  cy = table.add_at("Cy", "7C", 0)
  _ = table.remove(gone)
  expect table.trade_slots(0, last) == [moved(bo, last, 0), moved(cy, 0, last)]
  expect table.trade_slots(0, each(Int.min_value(), Int.max_value())) fails NotTraded.no_such_slot
}

test "a pin only stops a trade that would move its pair" {
  var table = Table.new(3)
  ann = table.add_at("Ann", "7A", 0)
  bo = table.add_at("Bo", "7B", 1)
  table.pin(bo)
  before = table
  (a, b) = each((0, 1), (1, 0), (1, 2))
  expect table.trade_slots(a, b) fails NotTraded.pinned(bo)
  expect table.trade_slots(1, 1) == [] and table == before
  expect table.trade_slots(0, 2) == [moved(ann, 0, 2)]
  expect table.get(bo) == Pair<Text, Text> { left: "Bo", right: "7B", slot: 1, is_pinned: true }
}

test "a closed slot can only be traded with one that has no pairs" {
  var table = Table.new(3)
  ann = table.add_at("Ann", "7A", 0)
  _ = table.close_slots([1])
  before = table
  (a, b) = each((0, 1), (1, 0))
  expect table.trade_slots(a, b) fails NotTraded.slot_is_closed(ann)
  expect table.trade_slots(1, each(1, 2)) == [] and table == before
}

test "a trade names a missing slot, the oldest pin, and then the oldest pair that's kept out" {
  var table = Table.new(2)
  ann = table.add_at("Ann", "7A", 1)
  bo = table.add_at("Bo", "7B", 0)
  cy = table.add_at("Cy", "7C", 1)
  _ = table.mark_left_away("Ann", [0])
  _ = table.mark_right_away("7A", [0])
  _ = table.mark_left_away("Bo", [1])
  before = table
  (a, b) = each((0, 1), (1, 0))

  table.pin(cy)
  table.pin(bo)
  expect table.trade_slots(a, 2) fails NotTraded.no_such_slot
  expect table.trade_slots(a, b) fails NotTraded.pinned(bo)
  table.unpin(bo)
  expect table.trade_slots(a, b) fails NotTraded.pinned(cy)
  table.unpin(cy)
  expect table.trade_slots(a, b) fails NotTraded.left_is_away(ann)
  expect table == before

  table.lift_left_marks("Ann", [0])
  expect table.trade_slots(a, b) fails NotTraded.right_is_away(ann)
  table.lift_right_marks("7A", [0])
  expect table.trade_slots(a, b) fails NotTraded.left_is_away(bo)
  table.lift_left_marks("Bo", [1])
  expect table.trade_slots(a, b) == [moved(ann, 1, 0), moved(bo, 0, 1), moved(cy, 1, 0)]
}

test "a closed slot is named before a key that's away in it" {
  var table = Table.new(2)
  ann = table.add_at("Ann", "7A", 0)
  _ = table.mark_left_away("Ann", [1])
  _ = table.close_slots([1])
  expect table.trade_slots(0, 1) fails NotTraded.slot_is_closed(ann)
}
