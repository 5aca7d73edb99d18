// Examples of emptying a slot.
import pairslots { NotEmptied, PairSlots, id_of }
import ./helpers { moved, table_of, two_chains }

test "a slot is emptied by way of a chain, and can be used again" {
  var table = table_of(3, two_chains + [(1, 9, 2)])
  expect table.empty_slot(2)
    == [moved(id_of(3), 1, 0), moved(id_of(4), 0, 1), moved(id_of(5), 2, 1)]
  expect table.ids_in(2) == [] and table.empty_slot(2) == []
  expect table.add(1, 9).slot == 2
}

test "a pair leaves its slot by a long chain when the short one is pinned" {
  var table = table_of(3, two_chains + [(1, 9, 2)])
  table.pin(id_of(each(3, 4)))
  expect table.empty_slot(2)
    == [moved(id_of(0), 0, 1), moved(id_of(1), 1, 0), moved(id_of(2), 0, 1), moved(id_of(5), 2, 0)]
}

test "the oldest pair leaves first, and the next one finds the table as it left it" {
  // Once pair 0 is in slot 0, it makes the chain from pair 1's right key the longer one.
  var table = table_of(3, [(1, 11, 2), (2, 12, 2), (1, 12, 1), (2, 13, 0)])
  expect table.empty_slot(2)
    == [moved(id_of(0), 2, 0), moved(id_of(3), 0, 1), moved(id_of(1), 2, 0)]

  var reordered = table_of(3, [(2, 12, 2), (1, 11, 2), (1, 12, 1), (2, 13, 0)])
  expect reordered.empty_slot(2)
    == [moved(id_of(2), 1, 0), moved(id_of(0), 2, 1), moved(id_of(1), 2, 1)]
}

test "a pair that moves twice is reported once" {
  // Pair 0 goes to slot 0, and is then in the way of pair 1.
  var table = table_of(3, [(1, 11, 2), (2, 12, 2), (1, 12, 1), (2, 13, 0), (3, 13, 1)])
  table.pin(id_of(4))
  expect table.empty_slot(2)
    == [moved(id_of(0), 2, 1), moved(id_of(2), 1, 0), moved(id_of(1), 2, 1)]
}

test "a pair that moves and comes back isn't reported" {
  var table = PairSlots<Text, Text>.new(3)
  cy_7b = table.add_at("Cy", "7B", 2)
  bo_7a = table.add_at("Bo", "7A", 2)
  cy_7c = table.add_at("Cy", "7C", 0)
  table.pin(table.add_at("Ann", "7A", 1))
  bo_7b = table.add_at("Bo", "7B", 1)
  expect table.empty_slot(2) == [moved(cy_7b, 2, 0), moved(cy_7c, 0, 1), moved(bo_7a, 2, 0)]
  expect table.get(bo_7b)?.slot == 1
}

test "a slot that doesn't exist, or has a pinned pair, isn't emptied" {
  var table = table_of(2, [(1, 11, 1), (2, 12, 1)])
  table.pin(id_of(1))
  before = table
  expect table.empty_slot(each(-1, 2)) fails NotEmptied.no_such_slot
  expect table.empty_slot(1) fails NotEmptied.pinned(id_of(1))
  expect table == before
}

test "if a later pair can't leave, the earlier ones are put back" {
  var table = table_of(3, two_chains + [(1, 9, 2), (7, 17, 0), (7, 17, 1), (7, 17, 2)])
  before = table
  expect table.empty_slot(2) fails NotEmptied.stuck(id_of(8), :left_is_full)
  expect table == before and table.ids() == before.ids()
}

test "emptying a second slot can fill the first again, unless that one is closed" {
  var table = table_of(3, [(1, 9, 0)])
  expect table.empty_slot(0) == [moved(id_of(0), 0, 1)]
  expect table.empty_slot(1) == [moved(id_of(0), 1, 0)]
  expect table.close_slots([0]) == [moved(id_of(0), 0, 1)]
  expect table.empty_slot(1) == [moved(id_of(0), 1, 2)]
}

// This is one of the limits that README.md states.
test "pins can keep a slot full that another order would empty" {
  others: List<(Int, Int, Int)> = [(1, 2, 2), (3, 3, 0), (0, 3, 1), (0, 0, 2)]
  var table = table_of(4, others + [(1, 0, 3), (0, 3, 3)])
  var reordered = table_of(4, others + [(0, 3, 3), (1, 0, 3)])
  for number in [0, 1] {
    table.pin(id_of(number))
    reordered.pin(id_of(number))
  }

  expect table.empty_slot(3) fails NotEmptied.stuck(id_of(5), :chains_are_pinned)
  expect reordered.empty_slot(3)
    == [moved(id_of(3), 2, 0), moved(id_of(4), 3, 2), moved(id_of(5), 3, 1)]
}
