// Examples of keys that are away and slots that are closed, as a caller meets them.
import pairslots { Added, Clash, Move, NoRoom, NoSuchSlot, NotEmptied, PairId, PairSlots }

type Table = PairSlots<Text, Text>

fn moved(id: PairId, from: Int, to: Int) -> Move { Move { id, from, to } }

test "a closed slot loses its pairs, and takes none until it's reopened" {
  var table = Table.new(3)
  ann = table.add_at("Ann", "7A", 0)
  expect table.close_slots([0, 1]) == [moved(ann, 0, 2)]
  expect table.add("Bo", "7B").slot == 2
  expect table.add_at("Cy", "7C", 1) fails Clash.slot_is_closed
  expect table.empty_slot(0) == []
  expect table.empty_slot(2) fails NotEmptied.stuck(ann, :left_is_full)

  table.reopen_slots([1])
  expect table.closed_slots() == [0]
  expect table.add("Ann", "7B").slot == 1
}

test "a refusal to close leaves every slot open, and every pair where it was" {
  var table = Table.new(3)
  _ = table.add_at("Ann", "7A", 0)
  second = table.add_at("Ann", "7B", 1)
  before = table
  expect table.close_slots([0, 1]) fails NotEmptied.stuck(second, :left_is_full)
  expect table.close_slots([0, 3]) fails NotEmptied.no_such_slot
  expect table.closed_slots() == [] and table == before
}

test "a refusal to close doesn't reopen a slot that was closed already" {
  var table = Table.new(2)
  ann = table.add_at("Ann", "7A", 0)
  _ = table.close_slots([1])
  expect table.close_slots([1, 0]) fails NotEmptied.stuck(ann, :left_is_full)
  expect table.closed_slots() == [1]
}

test "closing names the oldest pinned pair, unless a slot doesn't exist" {
  var table = Table.new(2)
  _ = table.add_at("Ann", "7A", 0)
  older = table.add_at("Bo", "7B", 1)
  table.pin(older)
  table.pin(table.add_at("Cy", "7C", 0))
  expect table.close_slots([0, 1]) fails NotEmptied.pinned(older)
  expect table.close_slots([0, 1, each(-1, 2)]) fails NotEmptied.no_such_slot
}

test "closing and reopening allow repeats, no slots, and what's already so" {
  var table = Table.new(Size(1 << 56))
  last = table.slot_count - 1
  ann = table.add_at("Ann", "7A", last)
  expect table.close_slots([last, 0, last]) == [moved(ann, last, 1)]
  expect table.close_slots([]) == [] and table.close_slots([0]) == []
  table.reopen_slots([])
  table.reopen_slots([5, 5])
  expect table.reopen_slots([0, each(-1, last + 1)]) fails NoSuchSlot {}
  expect table.closed_slots() == [0, last]
}
