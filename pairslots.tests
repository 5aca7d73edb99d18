import ./tests/helpers { moved, table_of }

test "a partner is found from either side" {
  var lessons = PairSlots<Text, Int>.new(3)
  id = lessons.add_at("ann", 7, 2)
  expect lessons.right_of("ann", 2) == 7 and lessons.left_of(7, 2) == "ann"
  expect lessons.id_by_left("ann", 2) == id and lessons.id_by_right(7, 2) == id
  expect lessons.right_of("ann", each(-1, 0, 3)) is none and lessons.left_of(8, 2) is none
  expect lessons.ids() == [id] and lessons.size() == 1
}

test "a chosen slot has to exist, and be free on both sides" {
  var lessons = PairSlots<Text, Int>.new(3)
  id = lessons.add_at("ann", 7, 2)
  before = lessons
  expect lessons.add_at("ann", each(7, 8), 2) fails Clash.left_is_busy(id)
  expect lessons.add_at("bo", 7, 2) fails Clash.right_is_busy(id)
  expect lessons.add_at("bo", 8, each(-1, 3)) fails Clash.no_such_slot
  expect lessons == before
}

test "a left key and a right key are different even if they're equal" {
  var calls = PairSlots<Int, Int>.new(1)
  _ = calls.add_at(1, 2, 0)
  _ = calls.add_at(2, 1, 0)
  _ = calls.add_at(3, 3, 0)
  expect calls.size() == 3
}

test "a removed pair frees both seats, and isn't mistaken for the next one there" {
  var lessons = PairSlots<Text, Int>.new(1)
  first = lessons.add_at("ann", 7, 0)
  expect lessons.remove(first) == Pair<Text, Int> { left: "ann", right: 7, slot: 0 }
  expect lessons.right_of("ann", 0) is none and lessons.left_of(7, 0) is none
  second = lessons.add_at("ann", 7, 0)
  expect lessons.remove(first) is none and lessons.ids() == [second]
}

// The id of the first pair that a table is given is id_of(0), and so on.
fn id_of(number: Int) -> PairId { PairId { number } }

test "a pair takes the lowest slot that's free for both keys" {
  var table = table_of(Size(1 << 56), [(1, 8, 0), (2, 9, 1), (1, 7, 3)])
  expect table.add(1, 9) == Added { id: id_of(3), slot: 2, moves: [] }
  expect table.add(1, 9) == Added { id: id_of(4), slot: 4, moves: [] }
}

test "a key with no free slot is refused" {
  var table = table_of(2, [(1, 9, 0), (1, 9, 1)])
  before = table
  expect table.add(1, each(8, 9)) fails NoRoom.left_is_full
  expect table.add(2, 9) fails NoRoom.right_is_full
  expect table == before
}

test "a table with no slots takes no pairs" {
  var table = table_of(0, [])
  expect table.add(1, 1) fails NoRoom.left_is_full
}

// Left key 1 starts a chain of three pairs, and right key 9 one of two.
const two_chains = [(1, 11, 0), (2, 11, 1), (2, 12, 0), (3, 9, 1), (3, 13, 0)]

test "the shorter of two chains is swapped, whichever side it's on" {
  var table = table_of(2, two_chains)
  expect table.add(1, 9)
    == Added { id: id_of(5), slot: 1, moves: [moved(id_of(3), 1, 0), moved(id_of(4), 0, 1)] }
  expect table.right_of(3, 0) == 9 and table.left_of(13, 1) == 3 and table.left_of(13, 0) is none

  var mirror = table_of(2, two_chains.map(((left, right, slot)) => (right, left, slot)))
  expect mirror.add(9, 1).moves == [moved(id_of(3), 1, 0), moved(id_of(4), 0, 1)]
}

test "a shorter chain is found in a higher pair of slots" {
  var table = table_of(3, two_chains + [(4, 9, 2)])
  expect table.add(1, 9) == Added { id: id_of(6), slot: 2, moves: [moved(id_of(5), 2, 0)] }
}

test "every teacher can meet every class with no slot to spare" {
  n = each(1..10)
  var table = PairSlots<Int, Int>.new(n)
  for at in 0..n * n { _ = table.add(at / n, at % n) }
  for left in 0..n {
    expect Set.of(List.filled_by(n, slot => partner(table, left, slot))).size == n
  }
}

fn partner(table: PairSlots<Int, Int>, left: Int, slot: Int) -> Int {
  table.right_of(left, slot) else panic("every seat is taken")
}

test "a pin anywhere in the shorter chain makes way for the longer one" {
  var table = table_of(2, two_chains)
  table.pin(id_of(each(3, 4)))
  expect table.add(1, 9) == Added {
    id: id_of(5),
    slot: 0,
    moves: [moved(id_of(0), 0, 1), moved(id_of(1), 1, 0), moved(id_of(2), 0, 1)],
  }
}

test "a pair is refused while every chain has a pin, and nothing changes" {
  var table = table_of(2, two_chains)
  table.pin(id_of(each(0, 1, 2)))
  table.pin(id_of(4))
  before = table
  expect table.add(1, 9) fails NoRoom.chains_are_pinned
  expect table == before

  table.unpin(id_of(4))
  expect table.add(1, 9).moves.size == 2
}

test "a pinned pair can be removed, and then can't be pinned or unpinned" {
  var table = table_of(1, [(1, 9, 0)])
  table.pin(id_of(0))
  expect table.remove(id_of(0))?.is_pinned == true
  expect table.pin(id_of(0)) fails NoSuchPair {}
  expect table.unpin(id_of(0)) fails NoSuchPair {}
}

test "a slot is emptied by way of a chain, and can be used again" {
  var table = table_of(3, two_chains + [(1, 9, 2)])
  expect table.empty_slot(2)
    == [moved(id_of(3), 1, 0), moved(id_of(4), 0, 1), moved(id_of(5), 2, 1)]
  expect table.ids_in(2) == [] and table.empty_slot(2) == []
  expect table.add(1, 9).slot == 2
}

test "a pair leaves its slot by a long chain when the short one is pinned" {
  var table = table_of(3, two_chains + [(1, 9, 2)])
  table.pin(id_of(each(3, 4)))
  expect table.empty_slot(2)
    == [moved(id_of(0), 0, 1), moved(id_of(1), 1, 0), moved(id_of(2), 0, 1), moved(id_of(5), 2, 0)]
}

test "the oldest pair leaves first, and the next one finds the table as it left it" {
  // Once pair 0 is in slot 0, it makes the chain from pair 1's right key the longer one.
  var table = table_of(3, [(1, 11, 2), (2, 12, 2), (1, 12, 1), (2, 13, 0)])
  expect table.empty_slot(2)
    == [moved(id_of(0), 2, 0), moved(id_of(3), 0, 1), moved(id_of(1), 2, 0)]

  var reordered = table_of(3, [(2, 12, 2), (1, 11, 2), (1, 12, 1), (2, 13, 0)])
  expect reordered.empty_slot(2)
    == [moved(id_of(2), 1, 0), moved(id_of(0), 2, 1), moved(id_of(1), 2, 1)]
}

test "a pair that moves twice is reported once" {
  // Pair 0 goes to slot 0, and is then in the way of pair 1.
  var table = table_of(3, [(1, 11, 2), (2, 12, 2), (1, 12, 1), (2, 13, 0), (3, 13, 1)])
  table.pin(id_of(4))
  expect table.empty_slot(2)
    == [moved(id_of(0), 2, 1), moved(id_of(2), 1, 0), moved(id_of(1), 2, 1)]
}

test "a slot that doesn't exist, or has a pinned pair, isn't emptied" {
  var table = table_of(2, [(1, 11, 1), (2, 12, 1)])
  table.pin(id_of(1))
  before = table
  expect table.empty_slot(each(-1, 2)) fails NotEmptied.no_such_slot
  expect table.empty_slot(1) fails NotEmptied.pinned(id_of(1))
  expect table == before
}

test "if a later pair can't leave, the earlier ones are put back" {
  var table = table_of(3, two_chains + [(1, 9, 2), (7, 17, 0), (7, 17, 1), (7, 17, 2)])
  before = table
  expect table.empty_slot(2) fails NotEmptied.stuck(id_of(8), :left_is_full)
  expect table == before and table.ids() == before.ids()
}

test "a chain of thousands of pairs is followed to its end" {
  n = 10_000
  var table = table_of(2, [(-1, -1, 1)])
  table.pin(id_of(0))
  for at in 0..n { _ = table.add_at((at + 1) / 2, at / 2, at % 2) }
  expect table.add(0, -1).moves == List.filled_by(n, at => moved(id_of(at + 1), at % 2, 1 - at % 2))
}

test "ids and moves can be printed" {
  expect "{moved(id_of(3), 1, 0)}" == "Move \{ id: #3, from: 1, to: 0 }"
}

test "of equally short chains, the one in the lowest slots wins, and then the right key's" {
  var table = table_of(4, [(1, 11, 0), (2, 9, 1), (1, 12, 2), (3, 9, 3)])
  expect table.add(1, 9) == Added { id: id_of(4), slot: 1, moves: [moved(id_of(1), 1, 0)] }
}

// Left key 1 is only free in slot 0, and right key 0 only in slot 1.
const no_short_chain = [(1, 3, 1), (2, 2, 1), (1, 0, 2), (4, 1, 0), (2, 3, 0), (3, 0, 0), (3, 1, 1)]

test "one chain is swapped, even where another reshuffle would move fewer pairs" {
  // Pair 0 could go to slot 0 and pair 4 to slot 2, but those two moves aren't a chain.
  chain: List<Move> = [moved(id_of(5), 0, 1), moved(id_of(6), 1, 0), moved(id_of(3), 0, 1)]
  var table = table_of(3, no_short_chain)
  expect table.add(1, 0) == Added { id: id_of(7), slot: 0, moves: chain }

  var wider = table_of(4, no_short_chain + [(1, 0, 3)])
  expect wider.empty_slot(3) == chain + [moved(id_of(7), 3, 0)]
}

test "the same two keys can be paired again, and each pair has its own id" {
  var table = table_of(2, [])
  first = table.add(1, 9).id
  second = table.add(1, 9).id
  _ = table.remove(first)
  expect table.ids() == [second] and table.right_of(1, 1) == 9

  third = table.add(1, 9).id
  expect third != first and third != second
}

test "a tie between longer chains goes by the left key's free slot before the right key's" {
  // Left key 1 is free in slots 0 and 1, and right key 9 in 2 and 3. The chains from the left key
  // are pinned, and so is the right key's for slots 0 and 2. The other three have two pairs each.
  var table = table_of(4, [
    (1, 11, 2),
    (1, 12, 3),
    (2, 9, 0),
    (2, 13, 2),
    (2, 14, 3),
    (3, 9, 1),
    (3, 15, 2),
    (3, 16, 3),
  ])

  for number in [0, 1, 3] { table.pin(id_of(number)) }
  expect table.add(1, 9)
    == Added { id: id_of(8), slot: 0, moves: [moved(id_of(2), 0, 3), moved(id_of(4), 3, 0)] }
}

test "of two longer chains in the same slots, the right key's wins" {
  var table = table_of(2, two_chains + [(4, 13, 1)])
  expect table.add(1, 9).moves
    == [moved(id_of(3), 1, 0), moved(id_of(4), 0, 1), moved(id_of(5), 1, 0)]
}

// The rest are examples of the limits that README.md states.

test "emptying a second slot can fill the first again, unless that one is closed" {
  var table = table_of(3, [(1, 9, 0)])
  expect table.empty_slot(0) == [moved(id_of(0), 0, 1)]
  expect table.empty_slot(1) == [moved(id_of(0), 1, 0)]
  expect table.close_slots([0]) == [moved(id_of(0), 0, 1)]
  expect table.empty_slot(1) == [moved(id_of(0), 1, 2)]
}

test "an id from another table names whichever pair has its number" {
  var monday = table_of(1, [])
  var tuesday = table_of(1, [(2, 8, 0)])
  expect tuesday.remove(monday.add(1, 9).id)?.left == 2
}

test "pins can refuse a pair that two moves would make room for" {
  var table = table_of(3, no_short_chain)
  for number in [1, 5] { table.pin(id_of(number)) }
  expect table.add(1, 0) fails NoRoom.chains_are_pinned

  for number in [0, 4] { _ = table.remove(id_of(number)) }
  for (left, right, slot) in [(1, 3, 0), (2, 3, 2), (1, 0, 1)] {
    _ = table.add_at(left, right, slot)
  }
}

test "pins can keep a slot full that another order would empty" {
  others: List<(Int, Int, Int)> = [(1, 2, 2), (3, 3, 0), (0, 3, 1), (0, 0, 2)]
  var table = table_of(4, others + [(1, 0, 3), (0, 3, 3)])
  var reordered = table_of(4, others + [(0, 3, 3), (1, 0, 3)])
  for number in [0, 1] {
    table.pin(id_of(number))
    reordered.pin(id_of(number))
  }

  expect table.empty_slot(3) fails NotEmptied.stuck(id_of(5), :chains_are_pinned)
  expect reordered.empty_slot(3)
    == [moved(id_of(3), 2, 0), moved(id_of(4), 3, 2), moved(id_of(5), 3, 1)]
}
