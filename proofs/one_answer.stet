// Why the rules leave no choice, so that code which meets the claims can give only one answer.

part of pairslots

pub proof fn PairSlots.best_room_is_unique(
  self,
  left: Left,
  right: Right,
  slot: Int,
  moves: [Move],
  other_slot: Int,
  other_moves: [Move],
) {
  require @is_best_room(left, right, slot, moves),
    @is_best_room(left, right, other_slot, other_moves)
  claim slot == other_slot and moves == other_moves

  @best_room_is_usable(left, right, slot, moves, max(moves.size, other_moves.size - 1))
  @best_room_is_usable(left, right, other_slot, other_moves, max(other_moves.size, moves.size - 1))
  prove moves.size == other_moves.size
  if moves.size > 0 {
    (left_free, right_free) = @swapped_slots(left, slot, moves)
    prove @swapped_slots(left, other_slot, other_moves) == (left_free, right_free)
    prove slot == other_slot
    @chain_is_unique(moves[0].id, left_free, right_free, moves, other_moves, moves.size)
  }
}

// The best room's chain is usable within any length that it fits in.
proof fn PairSlots.best_room_is_usable(
  self,
  left: Left,
  right: Right,
  slot: Int,
  moves: [Move],
  length: Int,
) {
  require @is_best_room(left, right, slot, moves), length >= moves.size

  spec slots = @swapped_slots(left, slot, moves)
  claim @has_chain(left, right, length)
  claim if moves.size > 0 {
    @is_usable(moves[0].id, slots.0, slots.1, length, :respected)
  }

  if moves.size > 0 {
    @chain_is_usable(moves[0].id, slots.0, slots.1, moves, 0, length)
  }
}

proof fn PairSlots.chain_is_usable(
  self,
  first: PairId,
  left_free: Int,
  right_free: Int,
  moves: [Move],
  at: Int,
  length: Int,
) {
  require @may_move(moves), @may_land(moves), @is_chain(first, left_free, right_free, moves)
  require 0 <= at < moves.size, length >= moves.size - at
  decreases moves.size - at
  claim @is_usable(moves[at].id, left_free, right_free, length, :respected)

  if at + 1 < moves.size {
    @chain_is_usable(first, left_free, right_free, moves, at + 1, length - 1)
  }
}

proof fn PairSlots.chain_is_unique(
  self,
  first: PairId,
  left_free: Int,
  right_free: Int,
  moves: [Move],
  other: [Move],
  count: Int,
) {
  require @may_move(moves), @is_chain(first, left_free, right_free, moves)
  require @may_move(other), @is_chain(first, left_free, right_free, other)
  require 0 <= count <= moves.size, count <= other.size
  decreases count
  claim every i in 0..count { moves[i] == other[i] }

  if count > 0 {
    @chain_is_unique(first, left_free, right_free, moves, other, count - 1)
  }
}
