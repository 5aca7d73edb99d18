// The terms that the package's public claims are written in. None of this is compiled.

part of pairslots

// Whether a slot exists, and neither key has a pair in it.
pub spec fn PairSlots.is_open(self, left: Left, right: Right, slot: Int) -> Bool {
  0 <= slot < @slot_count and @id_by_left(left, slot) is none and @id_by_right(right, slot) is none
}

// Whether this is what keeps two keys out of a slot. If both are busy, it's the left one.
pub spec fn PairSlots.has_clash(self, left: Left, right: Right, slot: Int, clash: Clash) -> Bool {
  match clash {
    :no_such_slot => not 0 <= slot < @slot_count
    :slot_is_closed => @bans.is_closed(slot)
    :left_is_busy(id) => @id_by_left(left, slot) == id
    :left_is_away => @bans.is_left_away(left, slot)
    :right_is_away => @bans.is_right_away(right, slot)
    :right_is_busy(id) => @id_by_left(left, slot) is none and @id_by_right(right, slot) == id
  }
}

// Whether one pair's pin has been set to `is_pinned`, and nothing else has changed.
pub spec fn PairSlots.is_repinned(
  self,
  before: PairSlots<Left, Right>,
  id: PairId,
  is_pinned: Bool,
) -> Bool {
  @slot_count == before.slot_count
    and before.get(id) is some(pair)
    and @get(id) == Pair { ..pair, is_pinned }
    and every other: PairId { other == id or @get(other) == before.get(other) }
}

// Whether these moves, and the arrival of `newcomer` if there's one, are all that has changed.
pub spec fn PairSlots.has_made(
  self,
  before: PairSlots<Left, Right>,
  moves: [Move],
  newcomer: PairId?,
) -> Bool {
  @slot_count == before.slot_count
    and before.may_move(moves)
    and (every move in moves {
      before.get(move.id) is some(pair) and @get(move.id) == Pair { ..pair, slot: move.to }
    })
    and every id: PairId {
      newcomer == id or is_moved(moves, id) or @get(id) == before.get(id)
    }
}

// Whether each move takes a different unpinned pair from where it is to another slot.
pub spec fn PairSlots.may_move(self, moves: [Move]) -> Bool {
  (every move in moves {
    @get(move.id) is some(pair)
      and not pair.is_pinned
      and move.from == pair.slot
      and move.to != pair.slot
      and 0 <= move.to < @slot_count
  }) and moves_each_once(moves)
}

pub spec fn moves_each_once(moves: [Move]) -> Bool {
  every j in 0..moves.size {
    every i in 0..j { moves[i].id != moves[j].id }
  }
}

pub spec fn is_moved(moves: [Move], id: PairId) -> Bool {
  any move in moves { move.id == id }
}

// Whether the table has ever given out this id, even if its pair has since been removed.
pub spec fn PairSlots.has_given(self, id: PairId) -> Bool { id.number < @next_number }

// Whether an id is newer than any that the table has given out.
pub spec fn PairSlots.is_new(self, id: PairId) -> Bool {
  every other: PairId {
    if @has_given(other) { other.is_older_than(id) }
  }
}

pub spec fn PairId.is_older_than(self, other: PairId) -> Bool { @number < other.number }

pub spec fn is_oldest_first(ids: [PairId]) -> Bool {
  every j in 0..ids.size {
    every i in 0..j { ids[i].is_older_than(ids[j]) }
  }
}

// The pair that would have to move if this one changed between the two slots. It's none at the end
// of a chain.
pub spec fn PairSlots.after(self, id: PairId, left_free: Int, right_free: Int) -> PairId? {
  pair = try @get(id)
  if pair.slot == left_free {
    @id_by_left(pair.left, right_free)
  } else {
    @id_by_right(pair.right, left_free)
  }
}

// Whether a chain has at most `length` pairs from `next` on, and none of them is pinned.
pub spec fn PairSlots.is_usable(
  self,
  next: PairId?,
  left_free: Int,
  right_free: Int,
  length: Int,
) -> Bool {
  decreases max(length, 0)

  id = next else return length >= 0
  length > 0
    and @get(id)?.is_pinned == false
    and @is_usable(@after(id, left_free, right_free), left_free, right_free, length - 1)
}

// Whether the chain from either key is usable, for these two slots. If a slot is free for both
// keys, its chain has no pairs.
pub spec fn PairSlots.can_swap(
  self,
  left: Left,
  right: Right,
  left_free: Int,
  right_free: Int,
  length: Int,
) -> Bool {
  @is_usable(@id_by_right(right, left_free), left_free, right_free, length)
    or @is_usable(@id_by_left(left, right_free), left_free, right_free, length)
}

// Whether some usable chain of at most `length` pairs would make room for these keys.
pub spec fn PairSlots.has_chain(self, left: Left, right: Right, length: Int) -> Bool {
  any left_free in 0..@slot_count {
    any right_free in 0..@slot_count {
      @id_by_left(left, left_free) is none
        and @id_by_right(right, right_free) is none
        and @can_swap(left, right, left_free, right_free, length)
    }
  }
}

// Whether the moves swap the two slots along the whole of the chain that starts at `first`.
pub spec fn PairSlots.is_chain(
  self,
  first: PairId?,
  left_free: Int,
  right_free: Int,
  moves: [Move],
) -> Bool {
  moves.size > 0
    and first == moves[0].id
    and (every move in moves {
      (move.from == left_free and move.to == right_free)
        or (move.from == right_free and move.to == left_free)
    })
    and (every i in 1..moves.size {
      @after(moves[i - 1].id, left_free, right_free) == moves[i].id
    })
    and @after(moves[moves.size - 1].id, left_free, right_free) is none
}

// The free slot of the left key, and of the right key, that a chain swaps to make room in `slot`.
pub spec fn PairSlots.swapped_slots(self, left: Left, slot: Int, moves: [Move]) -> (Int, Int) {
  other = if moves.size > 0 { moves[0].to } else { slot }
  if @id_by_left(left, slot) is none { (slot, other) } else { (other, slot) }
}

// Whether the moves are one chain, which starts with the pair that keeps these keys out of `slot`.
pub spec fn PairSlots.is_chain_for(
  self,
  left: Left,
  right: Right,
  slot: Int,
  moves: [Move],
) -> Bool {
  opaque

  (left_free, right_free) = @swapped_slots(left, slot, moves)
  first = if slot == left_free { @id_by_right(right, slot) } else { @id_by_left(left, slot) }
  @id_by_left(left, left_free) is none
    and @id_by_right(right, right_free) is none
    and @is_chain(first, left_free, right_free, moves)
}

// Whether no chain that would win a tie with this one is as short. Ties go by the left key's free
// slot, then by the right key's, and then to the chain that starts at the right key.
pub spec fn PairSlots.wins_ties(self, left: Left, right: Right, slot: Int, moves: [Move]) -> Bool {
  opaque

  (left_free, right_free) = @swapped_slots(left, slot, moves)
  (every a in 0..@slot_count {
    every b in 0..@slot_count {
      if @id_by_left(left, a) is none
          and @id_by_right(right, b) is none
          and (a < left_free or (a == left_free and b < right_free)) {
        not @can_swap(left, right, a, b, moves.size)
      }
    }
  })
    and (slot == left_free
      or not @is_usable(@id_by_right(right, left_free), left_free, right_free, moves.size))
}

// Whether these are the slot and the moves that the rules choose for two keys.
pub spec fn PairSlots.is_best_room(
  self,
  left: Left,
  right: Right,
  slot: Int,
  moves: [Move],
) -> Bool {
  opaque

  if moves.size == 0 {
    @is_open(left, right, slot) and every lower in 0..slot { not @is_open(left, right, lower) }
  } else {
    @may_move(moves)
      and @is_chain_for(left, right, slot, moves)
      and not @has_chain(left, right, moves.size - 1)
      and @wins_ties(left, right, slot, moves)
  }
}

// Whether no chain is usable for two keys, and `reason` says why.
pub spec fn PairSlots.has_no_room(self, left: Left, right: Right, reason: NoRoom) -> Bool {
  opaque

  (every length: Int { not @has_chain(left, right, length) }) and match reason {
    :left_is_full => not @left_has_room(left)
    :right_is_full => @left_has_room(left) and not @right_has_room(right)
    :chains_are_pinned => @left_has_room(left) and @right_has_room(right) and not @has_no_pins()
    :keys_are_away => @left_has_room(left) and @right_has_room(right)
  }
}

pub spec fn PairSlots.has_no_pins(self) -> Bool {
  every id: PairId { @get(id)?.is_pinned != true }
}

pub spec fn PairSlots.left_has_room(self, left: Left) -> Bool {
  any slot in 0..@slot_count { @id_by_left(left, slot) is none }
}

pub spec fn PairSlots.right_has_room(self, right: Right) -> Bool {
  any slot in 0..@slot_count { @id_by_right(right, slot) is none }
}

// Whether both keys of a pair have a free slot.
pub spec fn PairSlots.has_room(self, id: PairId) -> Bool {
  @get(id) is some(pair) and @left_has_room(pair.left) and @right_has_room(pair.right)
}

// Whether a pair has gone where a new pair of its keys would go, and nothing else has changed but
// the chain that made room for it. Its own move is the last.
pub spec fn PairSlots.has_moved_out(
  self,
  before: PairSlots<Left, Right>,
  id: PairId,
  moves: [Move],
) -> Bool {
  opaque

  own = moves.last() else return false
  own.id == id
    and before.get(id) is some(pair)
    and before.is_best_room(pair.left, pair.right, own.to, moves[..moves.size - 1])
    and @has_made(before, moves, newcomer: none)
}

// Whether this is what `start` becomes when these pairs move out, one after another.
pub spec fn PairSlots.has_moved_out_each(
  self,
  start: PairSlots<Left, Right>,
  ids: [PairId],
) -> Bool {
  opaque

  decreases ids.size

  id = ids.last() else return @has_made(start, [], newcomer: none)
  any before: PairSlots<Left, Right> {
    before.has_moved_out_each(start, ids[..ids.size - 1])
      and any moves: List<Move> { @has_moved_out(before, id, moves) }
  }
}

// Whether a pair has no usable chain once the `earlier` pairs have moved out.
pub spec fn PairSlots.is_stuck_after(self, earlier: [PairId], id: PairId, reason: NoRoom) -> Bool {
  opaque

  any midway: PairSlots<Left, Right> {
    midway.has_moved_out_each(self, earlier)
      and midway.get(id) is some(pair)
      and midway.has_no_room(pair.left, pair.right, reason)
  }
}

// Whether the rules refuse to empty a slot for this reason. Its pairs are `leaving`, oldest first.
pub spec fn PairSlots.cannot_empty(self, slot: Int, leaving: [PairId], reason: NotEmptied) -> Bool {
  pinned = leaving.first_where(id => @get(id)?.is_pinned == true)
  match reason {
    :no_such_slot => not 0 <= slot < @slot_count
    :pinned(id) => pinned == id
    :stuck(id, why) => pinned is none and any at in 0..leaving.size {
      leaving[at] == id and @is_stuck_after(leaving[..at], id, why)
    }
  }
}
