// Why closing slots comes down to counting, if nothing is pinned and nobody is away.

part of pairslots

proof fn PairSlots.lists_open_slots(self, slots: [Int]) {
  claim @open_without(slots).all_distinct(slot => slot)
  claim every slot in 0..@slot_count {
    if not @is_closed(slot) and not slots.has(slot) { @open_without(slots).has(slot) }
  } by {
    prove range_list(0, @slot_count)[slot] == slot
  }
}

// Each of a key's pairs has ended up in an open slot of its own.
proof fn PairSlots.closing_means_they_fit(
  self,
  start: PairSlots<Left, Right>,
  slots: [Int],
  moves: [Move],
) {
  require @has_set(start, :everyone, slots, true), @has_moved(start, moves, newcomer: none)
  claim start.fits_in(start.open_without(slots).size)

  open = start.open_without(slots)
  start.lists_open_slots(slots)
  prove every id: PairId {
    if start.get(id) is some(was) {
      @get(id) is some(now)
        and now.left == was.left
        and now.right == was.right
        and open.has(now.slot)
    }
  }

  prove every left: Left { start.pairs_of_left(left).size <= open.size } by {
    ids = start.pairs_of_left(left)
    prove ids.all_distinct(id => id)
    prove every id in ids {
      @get(id) is some(now) and @id_by_left(left, now.slot) == id and open.has(now.slot)
    }

    @fit_in_their_slots(ids, open)
  }

  prove every right: Right { start.pairs_of_right(right).size <= open.size } by {
    ids = start.pairs_of_right(right)
    prove ids.all_distinct(id => id)
    prove every id in ids {
      @get(id) is some(now) and @id_by_right(right, now.slot) == id and open.has(now.slot)
    }

    @fit_in_their_slots(ids, open)
  }
}

proof fn PairSlots.fit_in_their_slots(self, ids: [PairId], open: [Int]) {
  require ids.all_distinct(id => id)
  require every id in ids { @get(id) is some(pair) and open.has(pair.slot) }
  require every one in ids {
    every other in ids { one == other or @get(one)?.slot != @get(other)?.slot }
  }

  claim ids.size <= open.size

  slots = ids.map(id => @get(id)?.slot else 0)
  pigeonhole(slots, slot => slot, open)
}

// Whether the slots are closed, these pairs are out, and the others have at most changed slots.
spec fn PairSlots.is_midway(
  self,
  start: PairSlots<Left, Right>,
  slots: [Int],
  out: [PairId],
) -> Bool {
  @slot_count == start.slot_count
    and @has_set(start, :everyone, slots, true)
    and (every id in out { @get(id) is none })
    and every id: PairId {
      if @get(id) is some(now) {
        start.get(id) is some(was) and now == Pair { ..was, slot: now.slot }
      }
    }
}

proof fn PairSlots.stays_midway(self, slots: [Int], leaving: [PairId], count: Int) {
  require is_oldest_first(leaving), 0 <= count <= leaving.size
  require every id in leaving { @is_in_the_way(id, :everyone, slots) }
  decreases count
  claim every later: PairSlots<Left, Right> {
    if later.has_put_back_each(self, :everyone, slots, leaving[..count]) {
      later.is_midway(self, slots, leaving[count..])
    }
  } by {
    if count > 0 and @get(leaving[count - 1]) is some(pair) {
      at = count - 1
      @stays_midway(slots, leaving, at)
      prove every before: PairSlots<Left, Right>, chain: List<Move> {
        if before.is_midway(self, slots, leaving[at..])
            and later.has_put_back(before, leaving[at], pair, chain) {
          later.is_midway(self, slots, leaving[count..])
        }
      }
    }
  }
}

// A full key has a pair in every open slot, and one more that's out.
proof fn PairSlots.a_full_key_has_too_many(
  self,
  start: PairSlots<Left, Right>,
  slots: [Int],
  id: PairId,
  pair: Pair<Left, Right>,
) {
  require @is_midway(start, slots, [id]), start.is_nobody_away(), start.get(id) == pair
  claim if not @left_has_room(pair.left) {
    start.pairs_of_left(pair.left).size > start.open_without(slots).size
  } by {
    pigeonhole(
      start.open_without(slots) + [-1],
      slot => @id_by_left(pair.left, slot) else id,
      start.pairs_of_left(pair.left),
    )
  }

  claim if not @right_has_room(pair.right) {
    start.pairs_of_right(pair.right).size > start.open_without(slots).size
  } by {
    pigeonhole(
      start.open_without(slots) + [-1],
      slot => @id_by_right(pair.right, slot) else id,
      start.pairs_of_right(pair.right),
    )
  }
}

proof fn PairSlots.a_refusal_means_too_many(
  self,
  slots: [Int],
  leaving: [PairId],
  reason: NotEmptied,
) {
  require @cannot_ban(:everyone, slots, leaving, reason), is_oldest_first(leaving)
  require every id in leaving { @is_in_the_way(id, :everyone, slots) }
  claim if @has_no_pins() and @is_nobody_away() and @are_slots(slots) {
    not @fits_in(@open_without(slots).size)
  }

  if @has_no_pins() and @is_nobody_away() and reason is :stuck(id, why) and @get(id) is some(pair) {
    prove every at in 0..leaving.size {
      if leaving[at] == id and @has_no_way_back(:everyone, slots, leaving[..at], id, why) {
        not @fits_in(@open_without(slots).size)
      }
    } by {
      @stays_midway(slots, leaving, at)
      prove every midway: PairSlots<Left, Right> {
        if midway.is_midway(self, slots, [id]) and midway.has_no_room(pair.left, pair.right, why) {
          not @fits_in(@open_without(slots).size)
        }
      } by {
        midway.a_full_key_has_too_many(self, slots, id, pair)
      }
    }
  }
}
