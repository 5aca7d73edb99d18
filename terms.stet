// The terms that the package's public claims are written in. None of this is compiled.

part of pairslots

// Whether a slot exists, and neither key has a pair in it.
pub spec fn PairSlots.is_open(self, left: Left, right: Right, slot: Int) -> Bool {
  0 <= slot < @slot_count and @id_by_left(left, slot) is none and @id_by_right(right, slot) is none
}

// Whether one pair's pin has been set to `is_pinned`, and nothing else has changed.
pub spec fn PairSlots.is_repinned(
  self,
  before: PairSlots<Left, Right>,
  id: PairId,
  is_pinned: Bool,
) -> Bool {
  @slot_count == before.slot_count
    and before.get(id) is some(pair)
    and @get(id) == Pair { ..pair, is_pinned }
    and every other: PairId { other == id or @get(other) == before.get(other) }
}

// Whether these moves, and the arrival of `newcomer` if there's one, are all that has changed.
pub spec fn PairSlots.has_made(
  self,
  before: PairSlots<Left, Right>,
  moves: [Move],
  newcomer: PairId?,
) -> Bool {
  @slot_count == before.slot_count
    and before.may_move(moves)
    and (every move in moves {
      before.get(move.id) is some(pair) and @get(move.id) == Pair { ..pair, slot: move.to }
    })
    and every id: PairId {
      newcomer == id or is_moved(moves, id) or @get(id) == before.get(id)
    }
}

// Whether each move takes a different unpinned pair from where it is to another slot.
pub spec fn PairSlots.may_move(self, moves: [Move]) -> Bool {
  (every move in moves {
    @get(move.id) is some(pair)
      and not pair.is_pinned
      and move.from == pair.slot
      and move.to != pair.slot
      and 0 <= move.to < @slot_count
  }) and moves_each_once(moves)
}

pub spec fn moves_each_once(moves: [Move]) -> Bool {
  every j in 0..moves.size {
    every i in 0..j { moves[i].id != moves[j].id }
  }
}

pub spec fn is_moved(moves: [Move], id: PairId) -> Bool {
  any move in moves { move.id == id }
}

// The pair that would have to move if this one changed between the two slots. It's none at the end
// of a chain.
pub spec fn PairSlots.after(self, id: PairId, left_free: Int, right_free: Int) -> PairId? {
  pair = try @get(id)
  if pair.slot == left_free {
    @id_by_left(pair.left, right_free)
  } else {
    @id_by_right(pair.right, left_free)
  }
}

// Whether a chain has at most `length` pairs from `next` on, and none of them is pinned.
pub spec fn PairSlots.is_usable(
  self,
  next: PairId?,
  left_free: Int,
  right_free: Int,
  length: Int,
) -> Bool {
  decreases max(length, 0)

  id = next else return length >= 0
  length > 0
    and @get(id)?.is_pinned == false
    and @is_usable(@after(id, left_free, right_free), left_free, right_free, length - 1)
}

// Whether the chain from either key is usable, for these two slots. If a slot is free for both
// keys, its chain has no pairs.
pub spec fn PairSlots.can_swap(
  self,
  left: Left,
  right: Right,
  left_free: Int,
  right_free: Int,
  length: Int,
) -> Bool {
  @is_usable(@id_by_right(right, left_free), left_free, right_free, length)
    or @is_usable(@id_by_left(left, right_free), left_free, right_free, length)
}

// Whether some usable chain of at most `length` pairs would make room for these keys.
pub spec fn PairSlots.has_chain(self, left: Left, right: Right, length: Int) -> Bool {
  any left_free in 0..@slot_count {
    any right_free in 0..@slot_count {
      @id_by_left(left, left_free) is none
        and @id_by_right(right, right_free) is none
        and @can_swap(left, right, left_free, right_free, length)
    }
  }
}

pub spec fn PairSlots.has_no_pins(self) -> Bool {
  every id: PairId { @get(id)?.is_pinned != true }
}

pub spec fn PairSlots.left_has_room(self, left: Left) -> Bool {
  any slot in 0..@slot_count { @id_by_left(left, slot) is none }
}

pub spec fn PairSlots.right_has_room(self, right: Right) -> Bool {
  any slot in 0..@slot_count { @id_by_right(right, slot) is none }
}

// Whether both keys of a pair have a free slot.
pub spec fn PairSlots.has_room(self, id: PairId) -> Bool {
  @get(id) is some(pair) and @left_has_room(pair.left) and @right_has_room(pair.right)
}
