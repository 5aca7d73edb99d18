// Long runs of closed slots and of marks, wherever they lie, mustn't slow down a call that looks
// for a free slot. One that looked at each ban on its way would run out of time here.
import pairslots { Move, NoRoom, NotEmptied, PairSlots }
import random
import ../helpers { Whom, ban, lift, moved }

type Table = PairSlots<Int, Int>

fn slots_from(start: Int, count: Size) -> List<Int> { List.filled_by(count, at => start + at) }

test "the lowest slots cost nothing once they're closed" {
  n = 200_000
  var table = Table.new(n + 2)
  ids = List.filled_by(n, slot => table.add_at(slot, slot, slot))
  expect table.close_slots(List.filled_by(n, slot => slot))
    == List.filled_by(n, slot => moved(ids[slot], slot, n))

  table.reopen_slots([7])
  expect table.add(0, 0).slot == 7 and table.add(0, 0).slot == n + 1
}

test "closed slots above an open one don't slow adding down" {
  var table = PairSlots<Text, Text>.new(100_002)
  table.pin(table.add_at("Ann", "7A", 0))
  for now in 1..=100_000 {
    expect table.close_slots([now]) == []
    added = table.add("Ann", "7A")
    expect added.slot == now + 1 and added.moves == []
    _ = table.remove(added.id)
  }
}

test "pairs go on both sides of a closed day, and into a slot of it that's reopened" {
  var table = PairSlots<Text, Text>.new(86_500)
  _ = table.close_slots(slots_from(10, 86_400))
  open = slots_from(0, 10) + slots_from(86_410, 10)
  for slot in open { expect table.add("Ann", "7A").slot == slot }
  for key in 0..5000 {
    for slot in open { expect table.add("{key}", "{key}").slot == slot }
  }

  var emptied = copy table
  expect emptied.empty_slot(0).map(move => move.to) == List.filled(5001, 86_420)

  table.reopen_slots([50_000])
  expect table.add("Ann", "7A").slot == 50_000
  expect table.add("Ann", "7A").slot == 86_420
}

test "a key that's away for a day takes its pairs after that, or where a mark is lifted" {
  var table = PairSlots<Text, Text>.new(106_400)
  _ = table.mark_right_away("7A", slots_from(0, 86_400))
  for person in 0..20_000 {
    added = table.add("{person}", "7A")
    expect added.slot == 86_400 + person and added.moves == []
  }

  table.lift_right_marks("7A", [500])
  expect table.add("Ann", "7A").slot == 500
  expect table.add("Bo", "7A") fails NoRoom.right_is_full
}

// The three kinds of ban that keep out a pair of keys 0 and 0.
const all_kinds: List<Whom> = [:everyone, :left(0), :right(0)]

// Bans keys 0 and 0 from all but a few slots, and returns those. The runs between them are made of
// these kinds of ban, in pieces that may overlap, and in no order.
fn ban_runs(edit table: Table, kinds: [Whom], edit rng: random.Rng) -> List<Int> {
  free = Set.of(List.filled_by(5, _ => rng.below(table.slot_count))).keys().sorted()
  var start = 0
  while start < table.slot_count {
    end = min(start + 1 + rng.below(30_000), table.slot_count)
    from = max(start - rng.below(100), 0)
    var slots = List.filled_by(end - from, at => from + at)
    rng.shuffle(edit slots)
    _ = ban(edit table, kinds[rng.below(kinds.size)], slots)
    start = end
  }

  for kind in kinds { lift(edit table, kind, free) }
  free
}

test "adding, emptying, marking and closing step over runs of bans" {
  (kinds, seed): (List<Whom>, Int) = each(
    ([:everyone], 1),
    ([:left(0)], 2),
    ([:right(0)], 4),
    ([:everyone, :right(0)], 5),
    (all_kinds, 7),
  )

  var table = Table.new(100_000), rng = random.new(seed)
  free = ban_runs(edit table, kinds, edit rng)
  for _ in 0..2000 {
    count = 1 + rng.below(free.size - 1)
    for slot in free[..count] { expect table.add(0, 0).slot == slot }

    from = free[rng.below(count)]
    moves: List<Move> = [moved(try table.id_by_left(0, from), from, free[count])]
    if rng.below(4) == 0 {
      expect table.empty_slot(from) == moves
    } else {
      kind = all_kinds[rng.below(3)]
      expect ban(edit table, kind, [from]) == moves
      lift(edit table, kind, [from])
    }

    for id in table.ids() { _ = table.remove(id) }
  }
}

test "a key that's full among runs of bans is refused at once, however free its partner is" {
  (kind, reason, seed) =
    each((Whom.left(0), NoRoom.left_is_full, 1), (Whom.right(0), NoRoom.right_is_full, 2))

  var table = Table.new(100_000), rng = random.new(seed)
  free = ban_runs(edit table, [kind], edit rng)
  oldest = table.add(0, 0).id
  for _ in 1..free.size { _ = table.add(0, 0) }
  for _ in 0..10_000 {
    expect table.add(Int(kind is :right(_)), Int(kind is :left(_))) fails reason
    expect table.empty_slot(free[0]) fails NotEmptied.stuck(oldest, reason)
  }
}
