// Why emptying moves each pair out by the rules, and why one pair's leaving neither gives another
// pair there a free slot nor takes its last.

part of pairslots

proof fn PairSlots.one_more_moves_out(
  self,
  start: PairSlots<Left, Right>,
  before: PairSlots<Left, Right>,
  ids: [PairId],
  at: Int,
  moves: List<Move>,
) {
  require moves.size <= 1 << 48  // An `any` only covers the lists that code could hold.
  require 0 <= at < ids.size
  require before.has_moved_out_each(start, ids[..at]), @has_moved_out(before, ids[at], moves)
  claim @has_moved_out_each(start, ids[..at + 1])
}

proof fn PairSlots.gets_stuck(
  self,
  start: PairSlots<Left, Right>,
  earlier: [PairId],
  id: PairId,
  reason: NoRoom,
) {
  require @has_moved_out_each(start, earlier)
  require @get(id) is some(pair) and @has_no_room(pair.left, pair.right, reason)
  claim start.is_stuck_after(earlier, id, reason)
}

// The two pairs share no key, and the chain only swaps slots.
proof fn PairSlots.room_is_kept(
  self,
  before: PairSlots<Left, Right>,
  id: PairId,
  moves: [Move],
  other: PairId,
) {
  require moves.size > 0 and moves[moves.size - 1].id == id
  require other != id
    and before.get(other)?.slot == before.get(id)?.slot
    and not is_moved(moves, other)
  require is_a_swap(moves[..moves.size - 1]), @has_made(before, moves, newcomer: none)
  claim @has_room(other) == before.has_room(other)

  if before.get(other) is some(pair) {
    chain = moves[..moves.size - 1]
    back = chain.map(move => Move { id: move.id, from: move.to, to: move.from })
    before.swapping_keeps_room(self, pair, chain)
    @swapping_keeps_room(before, pair, back)
  }
}

// Whether every pair that `later` has at one of these keys got there by these moves, or didn't
// move.
spec fn PairSlots.is_swapped_for(
  self,
  later: PairSlots<Left, Right>,
  keys: Pair<Left, Right>,
  moves: [Move],
) -> Bool {
  later.slot_count == @slot_count
    and later.has_identical_bans(self)
    and (every move in moves {
      @get(move.id) is some(pair)
        and pair.slot == move.from
        and later.get(move.id) == Pair { ..pair, slot: move.to }
    })
    and every id: PairId {
      if later.get(id) is some(pair) and (pair.left == keys.left or pair.right == keys.right) {
        is_moved(moves, id) or @get(id) == pair
      }
    }
}

// If a key's free slot gets filled, the slot that its pair came from is free instead.
proof fn PairSlots.swapping_keeps_room(
  self,
  later: PairSlots<Left, Right>,
  keys: Pair<Left, Right>,
  moves: [Move],
) {
  require is_a_swap(moves), @is_swapped_for(later, keys, moves)
  claim if @left_has_room(keys.left) { later.left_has_room(keys.left) }
  claim if @right_has_room(keys.right) { later.right_has_room(keys.right) }

  prove every move in moves {
    if @get(move.id)?.left == keys.left and @id_by_left(keys.left, move.to) is none {
      later.is_left_free(keys.left, move.from)
    }
  }

  prove every move in moves {
    if @get(move.id)?.right == keys.right and @id_by_right(keys.right, move.to) is none {
      later.is_right_free(keys.right, move.from)
    }
  }

  prove every slot in 0..@slot_count {
    if @is_left_free(keys.left, slot) {
      later.is_left_free(keys.left, slot) or later.left_has_room(keys.left)
    }
  }

  prove every slot in 0..@slot_count {
    if @is_right_free(keys.right, slot) {
      later.is_right_free(keys.right, slot) or later.right_has_room(keys.right)
    }
  }
}
