// Tables in which two keys have very many chains, all long and all different, and every one ends
// where a key is away. A refusal that followed each of them would run out of time.
import pairslots { NoRoom, NotEmptied, PairSlots }
import random

type Table = PairSlots<Int, Int>

test "a frame is filled though each key is away for a while" {
  var frame = Table.new(562), moves = 0, refused = 0
  for key in 0..32 {
    _ = frame.mark_left_away(key, List.filled_by(50, at => (37 * key * key) % 512 + at))
    _ = frame.mark_right_away(key, List.filled_by(50, at => (91 * key * key + 500) % 512 + at))
  }

  for at in 0..32 * 32 * 16 {
    added = frame.add(at / 512, at / 16 % 32) catch :keys_are_away {
      refused += 1
      continue
    }

    moves += added.moves.size
  }

  expect (frame.size(), moves, refused) == (15_805, 3791, 579)
}

// In each slot but the last, either left key 0 or right key 0 is free, and a key of the other side
// is away. The rest are paired at random, and this many in a hundred of those pairs are pinned.
fn hemmed_in(slot_count: Size, key_count: Size, pins: Int, edit rng: random.Rng) -> Table {
  var table = Table.new(slot_count), rights = List.filled_by(key_count, key => key)
  for slot in 0..slot_count - 1 {
    rng.shuffle(edit rights)
    while rights[0] == 0 { rng.shuffle(edit rights) }
    frees_left = rng.below(2) == 0
    for left, right in rights {
      if frees_left and left == 0 {
        _ = table.mark_right_away(right, [slot])
      } else if not frees_left and right == 0 {
        _ = table.mark_left_away(left, [slot])
      } else {
        id = table.add_at(left, right, slot)
        if rng.below(100) < pins { table.pin(id) }
      }
    }
  }

  table
}

test "millions of chains that all end at a mark are refused without following each" {
  (slot_count, key_count) = each((6000, 8), (3000, 30), (1000, 100))
  pins = each(0, 5)
  var rng = random.new(key_count + pins)
  var table = hemmed_in(slot_count, key_count, pins, edit rng)

  // These keys are free nearly everywhere, but no chain comes to them.
  for key in 1..=20_000 { _ = table.add_at(-key, -key, rng.below(slot_count)) }

  last = slot_count - 1
  _ = table.close_slots([last])
  expect table.add(0, 0) fails NoRoom.keys_are_away

  table.reopen_slots([last])
  stuck = table.add_at(0, 0, last)
  expect table.empty_slot(last) fails NotEmptied.stuck(stuck, :keys_are_away)

  // With one mark fewer, a chain can end there.
  table.lift_left_marks(1, [table.left_marks(1)[0]])
  expect table.empty_slot(last).size > 1
}
