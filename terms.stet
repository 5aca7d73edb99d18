// The terms that the package's public claims are written in. None of this is compiled.

part of pairslots

pub spec fn PairSlots.is_closed(self, slot: Int) -> Bool { @bans.is_closed(slot) }

pub spec fn PairSlots.is_left_away(self, left: Left, slot: Int) -> Bool {
  @bans.is_left_away(left, slot)
}

pub spec fn PairSlots.is_right_away(self, right: Right, slot: Int) -> Bool {
  @bans.is_right_away(right, slot)
}

pub spec fn PairSlots.is_nobody_away(self) -> Bool {
  (every left: Left, slot: Int { not @is_left_away(left, slot) })
    and every right: Right, slot: Int { not @is_right_away(right, slot) }
}

// Whether a slot exists and is open, and the key has no pair there and isn't away.
pub spec fn PairSlots.is_left_free(self, left: Left, slot: Int) -> Bool {
  0 <= slot < @slot_count
    and not @is_closed(slot)
    and @id_by_left(left, slot) is none
    and not @is_left_away(left, slot)
}

pub spec fn PairSlots.is_right_free(self, right: Right, slot: Int) -> Bool {
  0 <= slot < @slot_count
    and not @is_closed(slot)
    and @id_by_right(right, slot) is none
    and not @is_right_away(right, slot)
}

pub spec fn PairSlots.is_free_for_both(self, left: Left, right: Right, slot: Int) -> Bool {
  @is_left_free(left, slot) and @is_right_free(right, slot)
}

// Whether a slot isn't closed, and neither key is away in it.
pub spec fn PairSlots.allows(self, left: Left, right: Right, slot: Int) -> Bool {
  not @is_closed(slot) and not @is_left_away(left, slot) and not @is_right_away(right, slot)
}

// Whether this is the first thing that keeps two keys out of a slot.
pub spec fn PairSlots.has_clash(self, left: Left, right: Right, slot: Int, clash: Clash) -> Bool {
  exists = 0 <= slot < @slot_count
  match clash {
    :no_such_slot => not exists
    :slot_is_closed => exists and @is_closed(slot)
    :left_is_busy(id) => @id_by_left(left, slot) == id
    :left_is_away => exists and not @is_closed(slot) and @is_left_away(left, slot)
    :right_is_busy(id) => @is_left_free(left, slot) and @id_by_right(right, slot) == id
    :right_is_away => @is_left_free(left, slot) and @is_right_away(right, slot)
  }
}

// Whether one pair's pin has been set to `is_pinned`, and nothing else has changed.
pub spec fn PairSlots.is_repinned(
  self,
  before: PairSlots<Left, Right>,
  id: PairId,
  is_pinned: Bool,
) -> Bool {
  @slot_count == before.slot_count
    and before.get(id) is some(pair)
    and @get(id) == Pair { ..pair, is_pinned }
    and every other: PairId { other == id or @get(other) == before.get(other) }
}

// Whether these moves, and the arrival of `newcomer` if there's one, are all that has changed.
pub spec fn PairSlots.has_made(
  self,
  before: PairSlots<Left, Right>,
  moves: [Move],
  newcomer: PairId?,
) -> Bool {
  @has_identical_bans(before) and @has_moved(before, moves, newcomer)
}

// Whether no mark or closed slot has been touched, so that they're even stored as they were.
pub spec fn PairSlots.has_identical_bans(self, before: PairSlots<Left, Right>) -> Bool {
  identical(@bans, before.bans)
}

// Whether the same keys are away in the same slots, and the same slots are closed. This says less
// than `has_identical_bans`, and is for a refusal that has made some bans and lifted them again,
// since nothing claims that they're then stored as they were.
pub spec fn PairSlots.has_equivalent_bans(self, before: PairSlots<Left, Right>) -> Bool {
  @has_set(before, :everyone, [], false)
}

// Whether these moves, and the arrival of `newcomer` if there's one, are all that's happened to
// pairs.
pub spec fn PairSlots.has_moved(
  self,
  before: PairSlots<Left, Right>,
  moves: [Move],
  newcomer: PairId?,
) -> Bool {
  @slot_count == before.slot_count
    and before.may_move(moves)
    and (every move in moves {
      before.get(move.id) is some(pair) and @get(move.id) == Pair { ..pair, slot: move.to }
    })
    and every id: PairId {
      newcomer == id or is_moved(moves, id) or @get(id) == before.get(id)
    }
}

// Whether each move takes a different unpinned pair from where it is to another slot.
pub spec fn PairSlots.may_move(self, moves: [Move]) -> Bool { @may_move_with(moves, :respected) }

pub spec fn PairSlots.may_move_with(self, moves: [Move], pins: Pins) -> Bool {
  (every move in moves {
    @get(move.id) is some(pair)
      and (pins is :ignored or not pair.is_pinned)
      and move.from == pair.slot
      and move.to != pair.slot
      and 0 <= move.to < @slot_count
  }) and moves_each_once(moves)
}

// Whether no move puts a pair in a closed slot, or where one of its keys is away.
pub spec fn PairSlots.may_land(self, moves: [Move]) -> Bool {
  every move in moves {
    @get(move.id) is some(pair) and @allows(pair.left, pair.right, move.to)
  }
}

pub spec fn moves_each_once(moves: [Move]) -> Bool {
  every j in 0..moves.size {
    every i in 0..j { moves[i].id != moves[j].id }
  }
}

pub spec fn is_moved(moves: [Move], id: PairId) -> Bool {
  any move in moves { move.id == id }
}

// Whether the table has ever given out this id, even if its pair has since been removed.
pub spec fn PairSlots.has_given(self, id: PairId) -> Bool { id.number < @next_number }

// Whether an id is newer than any that the table has given out.
pub spec fn PairSlots.is_new(self, id: PairId) -> Bool {
  every other: PairId {
    if @has_given(other) { other.is_older_than(id) }
  }
}

pub spec fn PairId.is_older_than(self, other: PairId) -> Bool { @number < other.number }

pub spec fn is_oldest_first(ids: [PairId]) -> Bool {
  every j in 0..ids.size {
    every i in 0..j { ids[i].is_older_than(ids[j]) }
  }
}

// The pair that would have to move if this one changed between the two slots. It's none at the end
// of a chain.
pub spec fn PairSlots.after(self, id: PairId, left_free: Int, right_free: Int) -> PairId? {
  pair = try @get(id)
  if pair.slot == left_free {
    @id_by_left(pair.left, right_free)
  } else {
    @id_by_right(pair.right, left_free)
  }
}

// Whether a pair can change between the two slots: it isn't pinned, and neither key is away in the
// one that it would go to.
pub spec fn PairSlots.can_change(
  self,
  id: PairId,
  left_free: Int,
  right_free: Int,
  pins: Pins,
) -> Bool {
  pair = @get(id) else return false
  to = if pair.slot == left_free { right_free } else { left_free }
  (pins is :ignored or not pair.is_pinned)
    and not @is_left_away(pair.left, to)
    and not @is_right_away(pair.right, to)
}

// Whether a chain has at most `length` pairs from `next` on, and each of them can change slots.
pub spec fn PairSlots.is_usable(
  self,
  next: PairId?,
  left_free: Int,
  right_free: Int,
  length: Int,
  pins: Pins,
) -> Bool {
  decreases max(length, 0)

  id = next else return length >= 0
  length > 0
    and @can_change(id, left_free, right_free, pins)
    and @is_usable(@after(id, left_free, right_free), left_free, right_free, length - 1, pins)
}

// Whether the right key's chain is usable. A slot where a key is away can't be freed for it.
pub spec fn PairSlots.can_free_right(
  self,
  right: Right,
  left_free: Int,
  right_free: Int,
  length: Int,
  pins: Pins,
) -> Bool {
  not @is_right_away(right, left_free)
    and @is_usable(@id_by_right(right, left_free), left_free, right_free, length, pins)
}

pub spec fn PairSlots.can_free_left(
  self,
  left: Left,
  left_free: Int,
  right_free: Int,
  length: Int,
  pins: Pins,
) -> Bool {
  not @is_left_away(left, right_free)
    and @is_usable(@id_by_left(left, right_free), left_free, right_free, length, pins)
}

// Whether the chain from either key is usable, for these two slots. If a slot is free for both
// keys, its chain has no pairs.
pub spec fn PairSlots.can_swap(
  self,
  left: Left,
  right: Right,
  left_free: Int,
  right_free: Int,
  length: Int,
  pins: Pins,
) -> Bool {
  @can_free_right(right, left_free, right_free, length, pins)
    or @can_free_left(left, left_free, right_free, length, pins)
}

// Whether some usable chain of at most `length` pairs would make room for these keys.
pub spec fn PairSlots.has_chain(self, left: Left, right: Right, length: Int) -> Bool {
  @has_chain_with(left, right, length, :respected)
}

pub spec fn PairSlots.has_chain_with(
  self,
  left: Left,
  right: Right,
  length: Int,
  pins: Pins,
) -> Bool {
  any left_free in 0..@slot_count {
    any right_free in 0..@slot_count {
      @is_left_free(left, left_free)
        and @is_right_free(right, right_free)
        and @can_swap(left, right, left_free, right_free, length, pins)
    }
  }
}

// Whether the moves swap the two slots along the whole of the chain that starts at `first`.
pub spec fn PairSlots.is_chain(
  self,
  first: PairId?,
  left_free: Int,
  right_free: Int,
  moves: [Move],
) -> Bool {
  moves.size > 0
    and first == moves[0].id
    and (every move in moves {
      (move.from == left_free and move.to == right_free)
        or (move.from == right_free and move.to == left_free)
    })
    and (every i in 1..moves.size {
      @after(moves[i - 1].id, left_free, right_free) == moves[i].id
    })
    and @after(moves[moves.size - 1].id, left_free, right_free) is none
}

// The free slot of the left key, and of the right key, that a chain swaps to make room in `slot`.
pub spec fn PairSlots.swapped_slots(self, left: Left, slot: Int, moves: [Move]) -> (Int, Int) {
  other = if moves.size > 0 { moves[0].to } else { slot }
  if @id_by_left(left, slot) is none { (slot, other) } else { (other, slot) }
}

// Whether the moves are one chain, which starts with the pair that keeps these keys out of `slot`.
pub spec fn PairSlots.is_chain_for(
  self,
  left: Left,
  right: Right,
  slot: Int,
  moves: [Move],
) -> Bool {
  opaque

  (left_free, right_free) = @swapped_slots(left, slot, moves)
  first = if slot == left_free { @id_by_right(right, slot) } else { @id_by_left(left, slot) }
  @is_left_free(left, left_free)
    and @is_right_free(right, right_free)
    and @is_chain(first, left_free, right_free, moves)
}

// Whether no chain that would win a tie with this one is as short. Ties go by the left key's free
// slot, then by the right key's, and then to the chain that starts at the right key.
pub spec fn PairSlots.wins_ties(self, left: Left, right: Right, slot: Int, moves: [Move]) -> Bool {
  opaque

  (left_free, right_free) = @swapped_slots(left, slot, moves)
  (every a in 0..@slot_count {
    every b in 0..@slot_count {
      if @is_left_free(left, a)
          and @is_right_free(right, b)
          and (a < left_free or (a == left_free and b < right_free)) {
        not @can_swap(left, right, a, b, moves.size, :respected)
      }
    }
  })
    and (slot == left_free
      or not @can_free_right(right, left_free, right_free, moves.size, :respected))
}

// Whether these are the slot and the moves that the rules choose for two keys.
pub spec fn PairSlots.is_best_room(
  self,
  left: Left,
  right: Right,
  slot: Int,
  moves: [Move],
) -> Bool {
  opaque

  if moves.size == 0 {
    @is_free_for_both(left, right, slot)
      and every lower in 0..slot { not @is_free_for_both(left, right, lower) }
  } else {
    @may_move(moves)
      and @may_land(moves)
      and @is_chain_for(left, right, slot, moves)
      and not @has_chain(left, right, moves.size - 1)
      and @wins_ties(left, right, slot, moves)
  }
}

// Whether no chain is usable for two keys, and `reason` says why.
pub spec fn PairSlots.has_no_room(self, left: Left, right: Right, reason: NoRoom) -> Bool {
  opaque

  (every length: Int { not @has_chain(left, right, length) }) and match reason {
    :left_is_full => not @left_has_room(left)
    :right_is_full => @left_has_room(left) and not @right_has_room(right)
    :chains_are_pinned => @left_has_room(left)
      and @right_has_room(right)
      and @has_unpinned_chain(left, right)
      and not @has_no_pins()
    :keys_are_away => @left_has_room(left)
      and @right_has_room(right)
      and not @has_unpinned_chain(left, right)
      and not @is_nobody_away()
  }
}

// Whether some chain would be usable if nothing were pinned.
pub spec fn PairSlots.has_unpinned_chain(self, left: Left, right: Right) -> Bool {
  any length: Int { @has_chain_with(left, right, length, :ignored) }
}

pub spec fn PairSlots.has_no_pins(self) -> Bool {
  every id: PairId { @get(id)?.is_pinned != true }
}

pub spec fn PairSlots.left_has_room(self, left: Left) -> Bool {
  any slot in 0..@slot_count { @is_left_free(left, slot) }
}

pub spec fn PairSlots.right_has_room(self, right: Right) -> Bool {
  any slot in 0..@slot_count { @is_right_free(right, slot) }
}

// Whether both keys of a pair have a free slot.
pub spec fn PairSlots.has_room(self, id: PairId) -> Bool {
  @get(id) is some(pair) and @left_has_room(pair.left) and @right_has_room(pair.right)
}

// Whether a pair has gone where a new pair of its keys would go, and nothing else has changed but
// the chain that made room for it. Its own move is the last.
pub spec fn PairSlots.has_moved_out(
  self,
  before: PairSlots<Left, Right>,
  id: PairId,
  moves: [Move],
) -> Bool {
  opaque

  own = moves.last() else return false
  own.id == id
    and before.get(id) is some(pair)
    and before.is_best_room(pair.left, pair.right, own.to, moves[..moves.size - 1])
    and @has_made(before, moves, newcomer: none)
}

// Whether this is what `start` becomes when these pairs move out, one after another.
pub spec fn PairSlots.has_moved_out_each(
  self,
  start: PairSlots<Left, Right>,
  ids: [PairId],
) -> Bool {
  opaque

  decreases ids.size

  id = ids.last() else return @has_made(start, [], newcomer: none)
  any before: PairSlots<Left, Right> {
    before.has_moved_out_each(start, ids[..ids.size - 1])
      and any moves: List<Move> { @has_moved_out(before, id, moves) }
  }
}

// Whether a pair has no usable chain once the `earlier` pairs have moved out.
pub spec fn PairSlots.is_stuck_after(self, earlier: [PairId], id: PairId, reason: NoRoom) -> Bool {
  opaque

  any midway: PairSlots<Left, Right> {
    midway.has_moved_out_each(self, earlier)
      and midway.get(id) is some(pair)
      and midway.has_no_room(pair.left, pair.right, reason)
  }
}

// Whether the rules refuse to empty a slot for this reason. Its pairs are `leaving`, oldest first.
pub spec fn PairSlots.cannot_empty(self, slot: Int, leaving: [PairId], reason: NotEmptied) -> Bool {
  pinned = leaving.first_where(id => @get(id)?.is_pinned == true)
  match reason {
    :no_such_slot => not 0 <= slot < @slot_count
    :pinned(id) => pinned == id
    :stuck(id, why) => pinned is none and any at in 0..leaving.size {
      leaving[at] == id and @is_stuck_after(leaving[..at], id, why)
    }
  }
}

// Whom a call keeps out of some slots, or lets back in. For closing and reopening, it's everyone.
pub type Who<Left, Right> = bans.Who<Left, Right>

// Whether `who` has been banned from these slots, or let back in, and no other mark or closed slot
// has changed.
pub spec fn PairSlots.has_set(
  self,
  before: PairSlots<Left, Right>,
  who: Who<Left, Right>,
  slots: [Int],
  is_banned: Bool,
) -> Bool {
  @bans.has_set(before.bans, who, slots, is_banned)
}

// Whether every pair, mark and closed slot is as it was.
pub spec fn PairSlots.is_unchanged(self, before: PairSlots<Left, Right>) -> Bool {
  @has_moved(before, [], newcomer: none) and @has_equivalent_bans(before)
}

pub spec fn PairSlots.are_slots(self, slots: [Int]) -> Bool {
  every slot in slots { 0 <= slot < @slot_count }
}

// Whether a pair has to leave if `who` is banned from these slots.
pub spec fn PairSlots.is_in_the_way(self, id: PairId, who: Who<Left, Right>, slots: [Int]) -> Bool {
  @get(id) is some(pair) and slots.has(pair.slot) and match who {
    :left(left) => pair.left == left
    :right(right) => pair.right == right
    :everyone => true
  }
}

// Whether a pair that was out has gone where a new pair of its keys would go, and nothing else has
// changed but the chain that made room for it.
pub spec fn PairSlots.has_put_back(
  self,
  before: PairSlots<Left, Right>,
  id: PairId,
  pair: Pair<Left, Right>,
  chain: [Move],
) -> Bool {
  opaque

  before.get(id) is none
    and @get(id) is some(now)
    and now == Pair { ..pair, slot: now.slot }
    and before.is_best_room(pair.left, pair.right, now.slot, chain)
    and @has_made(before, chain, newcomer: id)
}

// Whether the bans have been made, and all the pairs in their way are out.
pub spec fn PairSlots.has_taken_out(
  self,
  start: PairSlots<Left, Right>,
  who: Who<Left, Right>,
  slots: [Int],
) -> Bool {
  @slot_count == start.slot_count and @has_set(start, who, slots, true) and every id: PairId {
    if start.is_in_the_way(id, who, slots) { @get(id) is none } else { @get(id) == start.get(id) }
  }
}

// Whether this is what `start` becomes when that's done, and these pairs are put back in turn.
pub spec fn PairSlots.has_put_back_each(
  self,
  start: PairSlots<Left, Right>,
  who: Who<Left, Right>,
  slots: [Int],
  ids: [PairId],
) -> Bool {
  opaque

  decreases ids.size

  id = ids.last() else return @has_taken_out(start, who, slots)
  start.get(id) is some(pair) and any before: PairSlots<Left, Right> {
    before.has_put_back_each(start, who, slots, ids[..ids.size - 1])
      and any chain: List<Move> { @has_put_back(before, id, pair, chain) }
  }
}

// Whether marking or closing has gone as the rules say, and `moves` are all that came of it.
pub spec fn PairSlots.has_banned(
  self,
  start: PairSlots<Left, Right>,
  who: Who<Left, Right>,
  slots: [Int],
  moves: [Move],
) -> Bool {
  start.are_slots(slots)
    and @has_set(start, who, slots, true)
    and @has_moved(start, moves, newcomer: none)
    and (every id: PairId {
      if start.is_in_the_way(id, who, slots) { is_moved(moves, id) }
    })
    and @has_put_back_each(start, who, slots, start.ids_in_the_way(who, slots))
}

// Whether a pair has no usable chain once the `earlier` pairs have been put back.
pub spec fn PairSlots.has_no_way_back(
  self,
  who: Who<Left, Right>,
  slots: [Int],
  earlier: [PairId],
  id: PairId,
  reason: NoRoom,
) -> Bool {
  opaque

  @get(id) is some(pair) and any midway: PairSlots<Left, Right> {
    midway.has_put_back_each(self, who, slots, earlier)
      and midway.has_no_room(pair.left, pair.right, reason)
  }
}

// Whether the rules refuse to mark or close for this reason. The pairs in the way are `leaving`,
// oldest first.
pub spec fn PairSlots.cannot_ban(
  self,
  who: Who<Left, Right>,
  slots: [Int],
  leaving: [PairId],
  reason: NotEmptied,
) -> Bool {
  pinned = leaving.first_where(id => @get(id)?.is_pinned == true)
  match reason {
    :no_such_slot => not @are_slots(slots)
    :pinned(id) => @are_slots(slots) and pinned == id
    :stuck(id, why) => @are_slots(slots) and pinned is none and any at in 0..leaving.size {
      leaving[at] == id and @has_no_way_back(who, slots, leaving[..at], id, why)
    }
  }
}

// The slots that would be open if these were closed too.
pub spec fn PairSlots.open_without(self, slots: [Int]) -> [Int] {
  range_list(0, @slot_count).filter(slot => not @is_closed(slot) and not slots.has(slot))
}

pub spec fn PairSlots.pairs_of_left(self, left: Left) -> [PairId] {
  @pairs.keys().filter(id => @get(id)?.left == left)
}

pub spec fn PairSlots.pairs_of_right(self, right: Right) -> [PairId] {
  @pairs.keys().filter(id => @get(id)?.right == right)
}

// Whether no key has more than this many pairs.
pub spec fn PairSlots.fits_in(self, count: Int) -> Bool {
  (every left: Left { @pairs_of_left(left).size <= count })
    and every right: Right { @pairs_of_right(right).size <= count }
}

// Where a trade of two slots sends the pairs of `slot`.
pub spec fn traded(slot: Int, a: Int, b: Int) -> Int {
  if slot == a { b } else if slot == b { a } else { slot }
}

// Whether a pair has to move if these slots are traded.
pub spec fn PairSlots.is_traded(self, id: PairId, a: Int, b: Int) -> Bool {
  @get(id) is some(pair) and traded(pair.slot, a, b) != pair.slot
}

// Whether the pairs of the two slots have changed places, and nothing else has happened to pairs.
pub spec fn PairSlots.has_traded(self, before: PairSlots<Left, Right>, a: Int, b: Int) -> Bool {
  every id: PairId {
    if before.get(id) is some(pair) {
      @get(id) == Pair { ..pair, slot: traded(pair.slot, a, b) }
    } else {
      @get(id) is none
    }
  }
}

pub spec fn moves_oldest_first(moves: [Move]) -> Bool {
  every j in 0..moves.size {
    every i in 0..j { moves[i].id.is_older_than(moves[j].id) }
  }
}

// Whether a trade would move this pair though it's pinned.
pub spec fn PairSlots.is_held_back(self, id: PairId, a: Int, b: Int) -> Bool {
  @is_traded(id, a, b) and @get(id)?.is_pinned == true
}

// Whether a trade would put this pair in a closed slot, or where one of its keys is away.
pub spec fn PairSlots.is_kept_out(self, id: PairId, a: Int, b: Int) -> Bool {
  @get(id) is some(pair) and not @allows(pair.left, pair.right, traded(pair.slot, a, b))
}

pub spec fn PairSlots.can_trade(self, a: Int, b: Int) -> Bool {
  @are_slots([a, b])
    and every id: PairId { not @is_held_back(id, a, b) and not @is_kept_out(id, a, b) }
}

// Whether this is the first thing that stops a trade.
pub spec fn PairSlots.cannot_trade(self, a: Int, b: Int, reason: NotTraded) -> Bool {
  match reason {
    :no_such_slot => not @are_slots([a, b])
    :pinned(id) => @are_slots([a, b]) and @is_held_back(id, a, b) and every other: PairId {
      if other.is_older_than(id) { not @is_held_back(other, a, b) }
    }
    :slot_is_closed(id) | :left_is_away(id) | :right_is_away(id) => @are_slots([a, b])
      and @is_first_ban(id, a, b, reason)
      and every other: PairId {
        not @is_held_back(other, a, b)
          and if other.is_older_than(id) { not @is_kept_out(other, a, b) }
      }
  }
}

// Whether `reason` is the first ban that a pair would meet where a trade sends it.
pub spec fn PairSlots.is_first_ban(self, id: PairId, a: Int, b: Int, reason: NotTraded) -> Bool {
  pair = @get(id) else return false
  to = traded(pair.slot, a, b)
  match reason {
    :slot_is_closed(_) => @is_closed(to)
    :left_is_away(_) => not @is_closed(to) and @is_left_away(pair.left, to)
    :right_is_away(_) =>
      not @is_closed(to) and not @is_left_away(pair.left, to) and @is_right_away(pair.right, to)
    :no_such_slot | :pinned(_) => false
  }
}
