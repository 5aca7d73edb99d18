// Jobs on tables with many marks and closed slots.
import random
import ./jobs { Table, add_all, check, random_pairs, timed }

pub fn time_all() {
  fill_among_marks(25_000)
  close_the_lowest(50_000)
  add_above_closed_slots()
  close_as_time_passes()
  add_around_a_closed_day()
  add_after_a_day_away()
  fill_a_frame()
}

fn slots(start: Int, count: Size) -> List<Int> { List.filled_by(count, at => start + at) }

// Adds a pair that has to go in this slot, and returns the number of moves.
fn add_into(edit table: Table, left: Int, right: Int, slot: Int) -> Int {
  added = table.add(left, right)
  check(added.slot == slot, "a pair is in the wrong slot")
  added.moves.size
}

// Each key is away in four slots of 48, so some chains can't be used.
fn fill_among_marks(key_count: Size) {
  var table = Table.new(48), rng = random.new(2)
  for key in 0..key_count {
    _ = table.mark_left_away(key, List.filled_by(4, _ => rng.below(48)))
    _ = table.mark_right_away(key, List.filled_by(4, _ => rng.below(48)))
  }

  pairs = random_pairs(key_count, 40)
  timed("random among marks, {pairs.size.with_commas()} pairs in 48 slots", () => {
    add_all(edit table, pairs)
  })

  timed("marking each left key away in one more", () => {
    var moves = 0
    for key in 0..key_count { moves += table.mark_left_away(key, [rng.below(48)]).size }
    moves
  })

  timed("closing the busiest of those slots", () => table.close_slots([0]).size)
  check(table.size() == pairs.size and table.ids_in(0).is_empty(), "the slot wasn't cleared")
}

// As when time has passed. Each pair that's put back has to get past all the closed slots.
fn close_the_lowest(count: Size) {
  var table = Table.new(Size.largest())
  for slot in 0..count { _ = table.add_at(slot, slot, slot) }
  timed("closing the lowest {count.with_commas()} slots, with a pair in each", () => {
    table.close_slots(slots(0, count)).size
  })

  check(table.ids_in(count).size == count, "a pair is in the wrong slot")
}

// This is the job that `Bans.lowest_open` is for.
fn add_above_closed_slots() {
  var table = Table.new(200_001)
  _ = table.close_slots(slots(0, 200_000))
  timed("500,000 pairs above 200,000 closed slots", () => {
    var moves = 0
    for key in 0..500_000 { moves += add_into(edit table, key, key, 200_000) }
    moves
  })
}

fn close_as_time_passes() {
  var table = Table.new(100_002)
  table.pin(table.add_at(0, 0, 0))
  timed("closing 100,000 slots above a pinned pair, with an add after each", () => {
    var moves = 0
    for now in 1..=100_000 {
      moves += table.close_slots([now]).size
      moves += add_into(edit table, 0, 0, now + 1)
      _ = table.remove(table.id_by_left(0, now + 1) else panic("it was just added"))
    }

    moves
  })
}

fn add_around_a_closed_day() {
  var table = Table.new(86_500)
  _ = table.close_slots(slots(10, 86_400))
  open = slots(0, 10) + slots(86_410, 10)
  timed("100,000 pairs on both sides of 86,400 closed slots", () => {
    var moves = 0
    for key in 0..5000 {
      for slot in open { moves += add_into(edit table, key, key, slot) }
    }

    moves
  })

  check(table.empty_slot(0).all(move => move.to == 86_420), "a pair left for the wrong slot")
}

fn add_after_a_day_away() {
  var table = Table.new(106_400)
  _ = table.mark_right_away(0, slots(0, 86_400))
  timed("20,000 pairs for a key that's away in the first 86,400 slots", () => {
    var moves = 0
    for sender in 0..20_000 { moves += add_into(edit table, sender, 0, 86_400 + sender) }
    moves
  })
}

// Every key has just as many free slots as it asks for pairs.
pub fn fill_a_frame() {
  var frame = Table.new(1124), refused = 0
  for key in 0..64 {
    _ = frame.mark_left_away(key, slots(37 * key * key % 1024, 100))
    _ = frame.mark_right_away(key, slots((91 * key * key + 500) % 1024, 100))
  }

  timed("a full frame of 64 keys a side, each away in 100 of 1,124 slots", () => {
    var moves = 0
    for at in 0..64 * 64 * 16 {
      added = frame.add(at / 1024, at / 16 % 64) catch :keys_are_away {
        refused += 1
        continue
      }

      moves += added.moves.size
    }

    moves
  })

  check(frame.size() == 63_465 and refused == 2071, "the wrong number of pairs was refused")
}
