// Why the laws in proved.stet follow from what the calls claim about chains.

part of proved

type Table = PairSlots<Text, Int>

// The new pair takes the slot of the chain's first pair, and each pair that of the next one.
proof fn each_slot_is_taken_over(
  before: Table,
  after: Table,
  left: Text,
  right: Int,
  newcomer: PairId,
  slot: Int,
  moves: [Move],
) {
  require before.is_best_room(left, right, slot, moves), after.has_made(before, moves, newcomer)
  require after.get(newcomer) is some(pair)
    and pair.left == left
    and pair.right == right
    and pair.slot == slot
  claim every i in 0..moves.size {
    before.get(moves[i].id) is some(was)
      and not after.is_free_for_both(was.left, was.right, was.slot)
  } by {
    (left_free, right_free) = before.swapped_slots(left, slot, moves)
    prove before.is_chain_for(left, right, slot, moves)
    if i > 0 {
      prove before.after(moves[i - 1].id, left_free, right_free) == moves[i].id
      prove after.get(moves[i - 1].id)?.slot == moves[i].from
    }
  }
}

proof fn same_seats(one: Table, other: Table) {
  require one.has_made(other, [], newcomer: none)
  claim every left: Text, slot: Int { one.id_by_left(left, slot) == other.id_by_left(left, slot) }
  claim every right: Int, slot: Int {
    one.id_by_right(right, slot) == other.id_by_right(right, slot)
  }
}

// Tables with the same pairs have the same chains, however they store them.
proof fn same_chain(one: Table, other: Table, next: PairId?, a: Int, b: Int, length: Int) {
  require one.has_made(other, [], newcomer: none)
  decreases max(length, 0)
  claim one.is_usable(next, a, b, length, :respected)
    == other.is_usable(next, a, b, length, :respected)

  same_seats(one, other)
  if next is some(id) and length > 0 {
    same_chain(one, other, one.after(id, a, b), a, b, length - 1)
  }
}

proof fn same_chains(one: Table, other: Table, left: Text, right: Int, length: Int) {
  require one.has_made(other, [], newcomer: none)
  claim if other.has_chain(left, right, length) { one.has_chain(left, right, length) }

  same_seats(one, other)
  prove every a in 0..one.slot_count {
    every b in 0..one.slot_count {
      one.can_swap(left, right, a, b, length, :respected)
        == other.can_swap(left, right, a, b, length, :respected)
    }
  } by {
    same_chain(one, other, one.id_by_right(right, a), a, b, length)
    same_chain(one, other, one.id_by_left(left, b), a, b, length)
  }
}

proof fn first_pair_is_not_stuck(table: Table, id: PairId, length: Int) {
  require table.get(id) is some(pair) and table.has_chain(pair.left, pair.right, length)
  claim every reason: NoRoom { not table.is_stuck_after([], id, reason) }

  if table.get(id) is some(pair) {
    prove every midway: Table {
      if midway.has_moved_out_each(table, []) { midway.has_chain(pair.left, pair.right, length) }
    } by {
      same_chains(midway, table, pair.left, pair.right, length)
    }
  }
}

// Whether these are different pairs of one slot, each of which has another slot to go to.
spec fn are_free_to_go(table: Table, slot: Int, ids: [PairId]) -> Bool {
  can_all_step_out(table, slot)
    and is_oldest_first(ids)
    and every id in ids { table.get(id)?.slot == slot }
}

// Whether these pairs still have their keys, and no other pair has changed at all.
spec fn only_these_moved(start: Table, later: Table, ids: [PairId]) -> Bool {
  later.slot_count == start.slot_count and later.has_identical_bans(start) and every id: PairId {
    if ids.has(id) {
      later.get(id)?.left == start.get(id)?.left and later.get(id)?.right == start.get(id)?.right
    } else {
      later.get(id) == start.get(id)
    }
  }
}

// The pairs of one slot share no key, so none takes the place that another has.
proof fn still_needs_no_chain(start: Table, later: Table, slot: Int, ids: [PairId], at: Int) {
  require are_free_to_go(start, slot, ids), 0 <= at < ids.size
  require only_these_moved(start, later, ids[..at])
  claim has_common_slot(later, ids[at])

  prove not ids[..at].has(ids[at])

  if start.get(ids[at]) is some(pair) {
    prove every to in 0..start.slot_count {
      if start.is_free_for_both(pair.left, pair.right, to) {
        later.is_free_for_both(pair.left, pair.right, to)
      }
    }
  }
}

proof fn no_chain_is_needed(start: Table, slot: Int, ids: [PairId], count: Int) {
  require are_free_to_go(start, slot, ids), 0 <= count <= ids.size
  decreases count
  claim every later: Table {
    if later.has_moved_out_each(start, ids[..count]) {
      only_these_moved(start, later, ids[..count])
    }
  } by {
    if count > 0 {
      at = count - 1
      no_chain_is_needed(start, slot, ids, at)
      prove every before: Table, moves: List<Move> {
        if only_these_moved(start, before, ids[..at])
            and later.has_moved_out(before, ids[at], moves) {
          only_these_moved(start, later, ids[..count])
        }
      } by {
        still_needs_no_chain(start, before, slot, ids, at)
        moves_alone(before, later, ids[at], moves)
      }
    }
  }
}

proof fn moves_alone(before: Table, later: Table, id: PairId, moves: [Move]) {
  require later.has_moved_out(before, id, moves)
  require has_common_slot(before, id)
  claim moves.size == 1

  if before.get(id) is some(pair) and moves.size > 1 {
    prove every to in 0..before.slot_count {
      if before.is_free_for_both(pair.left, pair.right, to) {
        before.can_swap(pair.left, pair.right, to, to, moves.size - 2, :respected)
      }
    }
  }
}

proof fn each_steps_out(start: Table, slot: Int, ids: [PairId]) {
  require are_free_to_go(start, slot, ids)
  claim every later: Table {
    if later.has_moved_out_each(start, ids) { only_these_moved(start, later, ids) }
  } by {
    no_chain_is_needed(start, slot, ids, ids.size)
  }

  claim every at in 0..ids.size {
    every reason: NoRoom { not start.is_stuck_after(ids[..at], ids[at], reason) }
  } by {
    no_chain_is_needed(start, slot, ids, at)
    prove every later: Table {
      if only_these_moved(start, later, ids[..at]) {
        later.get(ids[at]) is some(pair) and later.has_chain(pair.left, pair.right, 0)
      }
    } by {
      still_needs_no_chain(start, later, slot, ids, at)
    }
  }
}

proof fn unpinning_leaves_the_seats(table: Table, unpinned: Table) {
  require is_unpinned(unpinned, table)
  claim every left: Text, slot: Int {
    unpinned.id_by_left(left, slot) == table.id_by_left(left, slot)
  }

  claim every right: Int, slot: Int {
    unpinned.id_by_right(right, slot) == table.id_by_right(right, slot)
  }
}

proof fn unpinning_leaves_a_chain(
  table: Table,
  unpinned: Table,
  next: PairId?,
  a: Int,
  b: Int,
  length: Int,
) {
  require is_unpinned(unpinned, table)
  decreases max(length, 0)
  claim unpinned.is_usable(next, a, b, length, :respected)
    == table.is_usable(next, a, b, length, :ignored)

  unpinning_leaves_the_seats(table, unpinned)
  if next is some(id) and length > 0 {
    unpinning_leaves_a_chain(table, unpinned, table.after(id, a, b), a, b, length - 1)
  }
}

// Ignoring the pins, as the claims about refusals do, is the same as unpinning everything.
proof fn unpinning_leaves_the_chains(table: Table, unpinned: Table, left: Text, right: Int) {
  require is_unpinned(unpinned, table)
  claim every length: Int {
    unpinned.has_chain(left, right, length) == table.has_chain_with(left, right, length, :ignored)
  } by {
    unpinning_leaves_the_seats(table, unpinned)
    prove every a in 0..table.slot_count {
      every b in 0..table.slot_count {
        unpinned.can_swap(left, right, a, b, length, :respected)
          == table.can_swap(left, right, a, b, length, :ignored)
      }
    } by {
      unpinning_leaves_a_chain(table, unpinned, table.id_by_right(right, a), a, b, length)
      unpinning_leaves_a_chain(table, unpinned, table.id_by_left(left, b), a, b, length)
    }
  }
}
