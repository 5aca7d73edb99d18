// Examples of finding a slot for a new pair, and of the chains that make room for it.
import pairslots { Added, Move, NoRoom, PairSlots, id_of }
import ./helpers { moved, no_short_chain, table_of, two_chains }

test "a pair takes the lowest slot that's free for both keys" {
  var table = table_of(Size(1 << 56), [(1, 8, 0), (2, 9, 1), (1, 7, 3)])
  expect table.add(1, 9) == Added { id: id_of(3), slot: 2, moves: [] }
  expect table.add(1, 9) == Added { id: id_of(4), slot: 4, moves: [] }
}

test "a key with no free slot is refused" {
  var table = table_of(2, [(1, 9, 0), (1, 9, 1)])
  before = table
  expect table.add(1, each(8, 9)) fails NoRoom.left_is_full
  expect table.add(2, 9) fails NoRoom.right_is_full
  expect table == before
}

test "a table with no slots takes no pairs" {
  var table = table_of(0, [])
  expect table.add(1, 1) fails NoRoom.left_is_full
}

test "the shorter of two chains is swapped, whichever side it's on" {
  var table = table_of(2, two_chains)
  expect table.add(1, 9)
    == Added { id: id_of(5), slot: 1, moves: [moved(id_of(3), 1, 0), moved(id_of(4), 0, 1)] }
  expect table.right_of(3, 0) == 9 and table.left_of(13, 1) == 3 and table.left_of(13, 0) is none

  var mirror = table_of(2, two_chains.map(((left, right, slot)) => (right, left, slot)))
  expect mirror.add(9, 1).moves == [moved(id_of(3), 1, 0), moved(id_of(4), 0, 1)]
}

test "a shorter chain is found in a higher pair of slots" {
  var table = table_of(3, two_chains + [(4, 9, 2)])
  expect table.add(1, 9) == Added { id: id_of(6), slot: 2, moves: [moved(id_of(5), 2, 0)] }
}

test "every teacher can meet every class with no slot to spare" {
  n = each(1..10)
  var table = PairSlots<Int, Int>.new(n)
  for at in 0..n * n { _ = table.add(at / n, at % n) }
  for left in 0..n {
    expect Set.of(List.filled_by(n, slot => partner(table, left, slot))).size == n
  }
}

fn partner(table: PairSlots<Int, Int>, left: Int, slot: Int) -> Int {
  table.right_of(left, slot) else panic("every seat is taken")
}

test "a pin anywhere in the shorter chain makes way for the longer one" {
  var table = table_of(2, two_chains)
  table.pin(id_of(each(3, 4)))
  expect table.add(1, 9) == Added {
    id: id_of(5),
    slot: 0,
    moves: [moved(id_of(0), 0, 1), moved(id_of(1), 1, 0), moved(id_of(2), 0, 1)],
  }
}

test "a pair is refused while every chain has a pin, and nothing changes" {
  var table = table_of(2, two_chains)
  table.pin(id_of(each(0, 1, 2)))
  table.pin(id_of(4))
  before = table
  expect table.add(1, 9) fails NoRoom.chains_are_pinned
  expect table == before

  table.unpin(id_of(4))
  expect table.add(1, 9).moves.size == 2
}

test "a chain of thousands of pairs is followed to its end" {
  n = 10_000
  var table = table_of(2, [(-1, -1, 1)])
  table.pin(id_of(0))
  for at in 0..n { _ = table.add_at((at + 1) / 2, at / 2, at % 2) }
  expect table.add(0, -1).moves == List.filled_by(n, at => moved(id_of(at + 1), at % 2, 1 - at % 2))
}

test "of equally short chains, the one in the lowest slots wins, and then the right key's" {
  var table = table_of(4, [(1, 11, 0), (2, 9, 1), (1, 12, 2), (3, 9, 3)])
  expect table.add(1, 9) == Added { id: id_of(4), slot: 1, moves: [moved(id_of(1), 1, 0)] }
}

test "a tie between longer chains goes by the left key's free slot before the right key's" {
  // Left key 1 is free in slots 0 and 1, and right key 9 in 2 and 3. The chains from the left key
  // are pinned, and so is the right key's for slots 0 and 2. The other three have two pairs each.
  var table = table_of(4, [
    (1, 11, 2),
    (1, 12, 3),
    (2, 9, 0),
    (2, 13, 2),
    (2, 14, 3),
    (3, 9, 1),
    (3, 15, 2),
    (3, 16, 3),
  ])

  for number in [0, 1, 3] { table.pin(id_of(number)) }
  expect table.add(1, 9)
    == Added { id: id_of(8), slot: 0, moves: [moved(id_of(2), 0, 3), moved(id_of(4), 3, 0)] }
}

test "of two longer chains in the same slots, the right key's wins" {
  var table = table_of(2, two_chains + [(4, 13, 1)])
  expect table.add(1, 9).moves
    == [moved(id_of(3), 1, 0), moved(id_of(4), 0, 1), moved(id_of(5), 1, 0)]
}

test "one chain is swapped, even where another reshuffle would move fewer pairs" {
  // Pair 0 could go to slot 0 and pair 4 to slot 2, but those two moves aren't a chain.
  chain: List<Move> = [moved(id_of(5), 0, 1), moved(id_of(6), 1, 0), moved(id_of(3), 0, 1)]
  var table = table_of(3, no_short_chain)
  expect table.add(1, 0) == Added { id: id_of(7), slot: 0, moves: chain }

  var wider = table_of(4, no_short_chain + [(1, 0, 3)])
  expect wider.empty_slot(3) == chain + [moved(id_of(7), 3, 0)]
}

// This is one of the limits that README.md states.
test "pins can refuse a pair that two moves would make room for" {
  var table = table_of(3, no_short_chain)
  for number in [1, 5] { table.pin(id_of(number)) }
  expect table.add(1, 0) fails NoRoom.chains_are_pinned

  for number in [0, 4] { _ = table.remove(id_of(number)) }
  for (left, right, slot) in [(1, 3, 0), (2, 3, 2), (1, 0, 1)] {
    _ = table.add_at(left, right, slot)
  }
}

test "pinning twice is the same as once, and so is unpinning" {
  var table = PairSlots<Text, Text>.new(2)
  ann = table.add_at("Ann", "7A", 0)
  bo = table.add_at("Bo", "7B", 1)
  for id in [ann, ann, bo] { table.pin(id) }
  expect table.add("Ann", "7B") fails NoRoom.chains_are_pinned

  for _ in 0..2 { table.unpin(ann) }
  expect table.add("Ann", "7B") is Added { slot: 0, moves, .. } and moves == [moved(ann, 0, 1)]
}
