// A table that has each of its slots thousands of times over has no new kinds of chain, only more
// of each. So it has to give the same answers, and a call that tried every combination of free
// slots would run out of time.
import pairslots { Move, NoRoom, NotEmptied, Pair, PairSlots }
import random

type Table = PairSlots<Int, Int>

const copies = 4000
const key_count = 7

// Every slot is full but for one pair, which leaves either left key 0 or right key 0 free.
fn random_table(edit rng: random.Rng) -> Table {
  var table = Table.new(Size(2 + rng.below(3)))
  for slot in 0..table.slot_count {
    var rights = List.filled_by(key_count, key => key)
    while rights[0] == 0 { rng.shuffle(edit rights) }
    for left, right in rights {
      if (if slot % 2 == 0 { left } else { right }) == 0 { continue }
      id = table.add_at(left, right, slot)
      if rng.below(8) == 0 { table.pin(id) }
    }
  }

  table
}

// Draws a table in which keys 0 and 0 need a chain of this length, or have no usable one.
fn table_with_chain(length: Int?, edit rng: random.Rng) -> Table {
  loop {
    table = random_table(edit rng)
    if moves_to_add(table).map(moves => moves.size) == length { return table }
  }
}

fn moves_to_add(take table: Table) -> List<Move>? {
  added = table.add(0, 0) catch :chains_are_pinned { return none }
  added.moves
}

// Either each slot's copies are side by side, or the whole table comes round again.
type Layout = blocks | rounds

fn Layout.place(self, small: Table, slot: Int, round: Int) -> Int {
  match self {
    :blocks => slot * copies + round
    :rounds => round * small.slot_count + slot
  }
}

// The first copy of each pair keeps its id. The last slot is for a pair that has to leave it.
fn repeated(small: Table, layout: Layout) -> Table {
  var table = Table.new(Size(small.slot_count * copies + 1))
  for round in 0..copies {
    for original in small.ids() {
      Pair { left, right, slot, is_pinned } = small.get(original) else panic("it was listed")
      id = table.add_at(left, right, layout.place(small, slot, round))
      if is_pinned { table.pin(id) }
    }
  }

  // No chain comes near these pairs, but with them no two slots are quite the same.
  for slot in 0..table.slot_count - 1 { _ = table.add_at(-1 - slot, -1 - slot, slot) }
  table
}

test "repeating a table's slots changes no answer, and doesn't square the work" {
  length: Int? = each(1, 2, 3, 4, 5, 7, none)
  layout = each(Layout.all)
  var rng = random.new(10 * (length else 0) + Int(layout))
  small = table_with_chain(length, edit rng)
  expected = moves_to_add(small).map(moves => {
    moves.map(move => Move {
      id: move.id,
      from: layout.place(small, move.from, 0),
      to: layout.place(small, move.to, 0),
    })
  })

  var table = repeated(small, layout)
  last = table.slot_count - 1
  leaving = table.add_at(0, 0, last)
  expect moves_to_add(table) == expected

  if expected is some(moves) {
    expect table.empty_slot(last) == moves + [Move { id: leaving, from: last, to: moves[0].from }]
  } else {
    expect table.empty_slot(last) fails NotEmptied.stuck(leaving, :chains_are_pinned)
  }
}
