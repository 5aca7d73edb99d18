// Long runs of closed slots and of marks, wherever they lie, mustn't slow down a call that looks
// for a free slot. One that looked at each ban on its way would run out of time here.
import pairslots { Move, NoRoom, NotEmptied, PairSlots }
import random

type Table = PairSlots<Int, Int>
type Ban = closed | left | right

fn Ban.make(self, edit table: Table, slots: [Int]) -> List<Move> {
  match self {
    :closed => table.close_slots(slots)
    :left => table.mark_left_away(0, slots)
    :right => table.mark_right_away(0, slots)
  }
}

fn Ban.lift(self, edit table: Table, slots: [Int]) {
  match self {
    :closed => table.reopen_slots(slots)
    :left => table.lift_left_marks(0, slots)
    :right => table.lift_right_marks(0, slots)
  }
}

// Bans keys 0 and 0 from all but a few slots, and returns those. The runs between them are made of
// these kinds of ban, in pieces that may overlap, and in no order.
fn ban_runs(edit table: Table, kinds: [Ban], edit rng: random.Rng) -> List<Int> {
  open = Set.of(List.filled_by(5, _ => rng.below(table.slot_count))).keys().sorted()
  var start = 0
  while start < table.slot_count {
    end = min(start + 1 + rng.below(30_000), table.slot_count)
    from = max(start - rng.below(100), 0)
    var slots = List.filled_by(end - from, at => from + at)
    rng.shuffle(edit slots)
    _ = kinds[rng.below(kinds.size)].make(edit table, slots)
    start = end
  }

  for kind in kinds { kind.lift(edit table, open) }
  open
}

test "adding, emptying, marking and closing step over runs of bans" {
  kinds: List<Ban> = each([:closed], [:left], [:right], [:closed, :right], [:closed, :left, :right])
  var table = Table.new(100_000), rng = random.new(kinds.sum(kind => 1 << Int(kind)))
  open = ban_runs(edit table, kinds, edit rng)
  for _ in 0..2000 {
    count = 1 + rng.below(open.size - 1)
    for slot in open[..count] { expect table.add(0, 0).slot == slot }

    from = open[rng.below(count)]
    moves: List<Move> = [Move { id: try table.id_by_left(0, from), from, to: open[count] }]
    if rng.below(4) == 0 {
      expect table.empty_slot(from) == moves
    } else {
      kind = Ban.all[rng.below(3)]
      expect kind.make(edit table, [from]) == moves
      kind.lift(edit table, [from])
    }

    for id in table.ids() { _ = table.remove(id) }
  }
}

test "a key that's full among runs of bans is refused at once, however free its partner is" {
  (kind, reason) = each((Ban.left, NoRoom.left_is_full), (Ban.right, NoRoom.right_is_full))
  var table = Table.new(100_000), rng = random.new(Int(kind))
  open = ban_runs(edit table, [kind], edit rng)
  oldest = table.add(0, 0).id
  for _ in 1..open.size { _ = table.add(0, 0) }
  for _ in 0..10_000 {
    expect table.add(Int(kind is :right), Int(kind is :left)) fails reason
    expect table.empty_slot(open[0]) fails NotEmptied.stuck(oldest, reason)
  }
}
