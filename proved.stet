// Laws that say what must never happen to the package's users, with no mention of chains.
// This file is only here for its proofs, and users can't import it.

// This covers all the code that these laws run. In pairslots.stet, it would have each user's
// release prove the package's claims again, for their own keys.
must only panic explicitly

import ./pairslots { Move, NoRoom, NotEmptied, NotTraded, Pair, PairId, PairSlots, is_oldest_first }

part proofs/harm

pub proof fn nobody_is_in_two_places(table: PairSlots<Text, Int>, a: PairId, b: PairId) {
  claim if a != b and table.get(a) is some(one) and table.get(b) is some(other) {
    one.slot != other.slot or (one.left != other.left and one.right != other.right)
  }
}

pub proof fn both_sides_agree(table: PairSlots<Text, Int>, left: Text, right: Int, slot: Int) {
  claim (table.right_of(left, slot) == right) == (table.left_of(right, slot) == left)
}

// The other claims say who is free by way of these two lookups, so they'd share a mistake in them.
pub proof fn lookups_find_just_what_is_there(table: PairSlots<Text, Int>, id: PairId, slot: Int) {
  claim every left: Text {
    (table.id_by_left(left, slot) == id)
      == (table.get(id) is some(pair) and pair.left == left and pair.slot == slot)
  }

  claim every right: Int {
    (table.id_by_right(right, slot) == id)
      == (table.get(id) is some(pair) and pair.right == right and pair.slot == slot)
  }

  claim if table.get(id)?.slot == slot { 0 <= slot < table.slot_count }
}

pub proof fn nobody_is_where_they_cannot_be(table: PairSlots<Text, Int>, id: PairId) {
  claim if table.get(id) is some(pair) {
    not table.closed_slots().has(pair.slot)
      and not table.left_marks(pair.left).has(pair.slot)
      and not table.right_marks(pair.right).has(pair.slot)
  }
}

pub type Call =
  | add(Text, Int)
  | add_at(Text, Int, Int)
  | remove(PairId)
  | pin(PairId)
  | unpin(PairId)
  | empty_slot(Int)
  | trade_slots(Int, Int)
  | close_slots(List<Int>)
  | reopen_slots(List<Int>)
  | mark_left_away(Text, List<Int>)
  | mark_right_away(Int, List<Int>)
  | lift_left_marks(Text, List<Int>)
  | lift_right_marks(Int, List<Int>)

fn make(edit table: PairSlots<Text, Int>, call: Call) {
  match call {
    :add(left, right) => _ = table.add(left, right) catch _ { return }
    :add_at(left, right, slot) => _ = table.add_at(left, right, slot) catch _ { return }
    :remove(id) => _ = table.remove(id)
    :pin(id) => table.pin(id) catch _ {}
    :unpin(id) => table.unpin(id) catch _ {}
    :empty_slot(slot) => _ = table.empty_slot(slot) catch _ { return }
    :trade_slots(a, b) => _ = table.trade_slots(a, b) catch _ { return }
    :close_slots(slots) => _ = table.close_slots(slots) catch _ { return }
    :reopen_slots(slots) => table.reopen_slots(slots) catch _ {}
    :mark_left_away(left, slots) => _ = table.mark_left_away(left, slots) catch _ { return }
    :mark_right_away(right, slots) => _ = table.mark_right_away(right, slots) catch _ { return }
    :lift_left_marks(left, slots) => table.lift_left_marks(left, slots) catch _ {}
    :lift_right_marks(right, slots) => table.lift_right_marks(right, slots) catch _ {}
  }
}

// Whatever is done to the other pairs, and whatever is refused, this one keeps its keys. If it's
// pinned, it keeps its slot too.
pub fn a_pair_is_kept(edit table: PairSlots<Text, Int>, kept: PairId, calls: [Call]) {
  claim is_kept(old table, table, kept)

  for call in calls {
    if call != :remove(kept) and call != :unpin(kept) { make(edit table, call) }
  }
}

spec fn is_kept(before: PairSlots<Text, Int>, after: PairSlots<Text, Int>, id: PairId) -> Bool {
  if before.get(id) is some(was) {
    after.get(id) is some(now)
      and now.left == was.left
      and now.right == was.right
      and if was.is_pinned { now.is_pinned and now.slot == was.slot }
  }
}

// Whatever is done after a pair is removed, its id never finds another pair.
pub fn a_removed_pair_stays_gone(edit table: PairSlots<Text, Int>, gone: PairId, calls: [Call]) {
  claim if (old table).get(gone) is not none { table.get(gone) is none }

  _ = table.remove(gone) else return
  for call in calls {
    invariant table.has_given(gone) and table.get(gone) is none

    make(edit table, call)
  }
}

// Whatever else is done or refused, a key stays away until that mark is lifted.
pub fn a_mark_is_kept(
  edit table: PairSlots<Text, Int>,
  left: Text,
  right: Int,
  slot: Int,
  calls: [Call],
) {
  claim if (old table).is_left_away(left, slot) { table.is_left_away(left, slot) }
  claim if (old table).is_right_away(right, slot) { table.is_right_away(right, slot) }

  for call in calls {
    if call is :lift_left_marks(key, slots) and key == left and slots.has(slot) { continue }
    if call is :lift_right_marks(key, slots) and key == right and slots.has(slot) { continue }
    make(edit table, call)
  }
}

// Whatever else is done or refused, a closed slot stays empty until it's reopened.
pub fn a_closed_slot_stays_empty(edit table: PairSlots<Text, Int>, slot: Int, calls: [Call]) {
  claim if (old table).is_closed(slot) {
    table.is_closed(slot) and every id: PairId { table.get(id)?.slot != slot }
  }

  for call in calls {
    if not (call is :reopen_slots(slots) and slots.has(slot)) { make(edit table, call) }
  }
}

// Nobody is told to unpin when that wouldn't help, or that keys are away when it would.
pub fn pins_are_blamed_fairly(
  edit table: PairSlots<Text, Int>,
  edit unpinned: PairSlots<Text, Int>,
  left: Text,
  right: Int,
) -> Bool {
  claim if is_unpinned(old unpinned, old table) { result }

  proof if is_unpinned(unpinned, table) {
    unpinning_leaves_the_chains(table, unpinned, left, right)
  }

  _ = table.add(left, right) catch reason {
    _ = unpinned.add(left, right) catch _ { return reason is not :chains_are_pinned }
    return reason is :chains_are_pinned
  }

  true
}

// Whether this is `table` with every pair unpinned.
spec fn is_unpinned(unpinned: PairSlots<Text, Int>, table: PairSlots<Text, Int>) -> Bool {
  unpinned.slot_count == table.slot_count
    and unpinned.has_identical_bans(table)
    and every id: PairId {
      if table.get(id) is some(pair) {
        unpinned.get(id) == Pair { ..pair, is_pinned: false }
      } else {
        unpinned.get(id) is none
      }
    }
}

// Nobody is moved for nothing: one of a moved pair's keys meets someone in the slot that it left.
pub fn a_pair_only_moves_to_make_way(edit table: PairSlots<Text, Int>, left: Text, right: Int) {
  claim every id: PairId {
    if (old table).get(id) is some(was) and table.get(id)?.slot != was.slot {
      not table.is_free_for_both(was.left, was.right, was.slot)
    }
  }

  added = table.add(left, right) catch _ { return }
  proof each_slot_is_taken_over(old table, table, left, right, added.id, added.slot, added.moves)
}

// Whatever is pinned elsewhere, a slot's only pair can leave if another like it could be added.
pub fn a_lone_pair_is_not_held_back(edit table: PairSlots<Text, Int>, slot: Int) -> Bool {
  claim result

  [id] = table.ids_in(slot) else return true
  pair = copy (table.get(id) else return false)
  var trial = copy table
  added = trial.add(pair.left, pair.right) catch _ { return true }
  proof first_pair_is_not_stuck(table, id, added.moves.size)
  _ = table.empty_slot(slot) catch _ { return pair.is_pinned }
  true
}

// If each pair in a slot can simply go to another one, the slot is emptied, and nobody else moves.
pub fn bystanders_are_left_alone(edit table: PairSlots<Text, Int>, slot: Int) fails NotEmptied {
  claim if 0 <= slot < table.slot_count and can_all_step_out(old table, slot) {
    succeeds and every id: PairId {
      table.get(id)?.slot != slot
        and ((old table).get(id)?.slot == slot or table.get(id) == (old table).get(id))
    }
  }

  proof if can_all_step_out(table, slot) { each_steps_out(table, slot, table.ids_in(slot)) }
  _ = table.empty_slot(slot)
}

spec fn can_all_step_out(table: PairSlots<Text, Int>, slot: Int) -> Bool {
  every id: PairId {
    if table.get(id) is some(pair) and pair.slot == slot {
      not pair.is_pinned and has_common_slot(table, id)
    }
  }
}

// Whether some slot is free for both of a pair's keys.
spec fn has_common_slot(table: PairSlots<Text, Int>, id: PairId) -> Bool {
  table.get(id) is some(pair)
    and any slot in 0..table.slot_count { table.is_free_for_both(pair.left, pair.right, slot) }
}

// Whoever mirrors a trade's moves misses nothing, and nobody in a third slot is disturbed.
pub fn a_trade_keeps_to_its_slots(edit table: PairSlots<Text, Int>, a: Int, b: Int) -> List<Move> {
  claim every id: PairId {
    slot = (old table).get(id)?.slot
    if slot != a and slot != b { table.get(id) == (old table).get(id) }
  }

  claim every id: PairId {
    (table.get(id) != (old table).get(id)) == any move in result { move.id == id }
  }

  claim every move in result {
    (old table).get(move.id)?.slot == move.from and table.get(move.id)?.slot == move.to
  }

  table.trade_slots(a, b) catch _ { [] }
}

// The second trade is never refused, whichever slot it names first.
pub fn a_trade_can_be_taken_back(
  edit table: PairSlots<Text, Int>,
  a: Int,
  b: Int,
  is_reversed: Bool,
) fails NotTraded {
  claim succeeds and table.is_unchanged(old table)

  _ = table.trade_slots(a, b) catch _ { return }
  _ = if is_reversed { table.trade_slots(b, a) } else { table.trade_slots(a, b) }
}
