// Puts pairs in their seats, and moves them. The callers have found that there is room.

part of pairslots

fn PairSlots.insert(edit self, take pair: Pair<Left, Right>) -> PairId {
  proved require @is_free_for_both(pair.left, pair.right, pair.slot)
  claim (old self).get(result) is none and @get(result) == old pair
  claim every id: PairId { id == result or @get(id) == (old self).get(id) }
  claim @slot_count == old @slot_count
  claim result.number == old @next_number

  id = PairId { number: @next_number }
  @next_number = @next_number.checked_add(1) else ids_have_run_out()
  @seat(id, pair)
  id
}

fn ids_have_run_out() -> never { panic("2^63 pairs have been added to one table") }

// Every pair is taken out before any is put back, since each may need a seat that another leaves.
fn PairSlots.apply(edit self, moves: [Move]) {
  proved require @can_apply(moves)
  claim @has_made(old self, moves, newcomer: none) and @next_number == old @next_number

  var lifted = List<Pair<Left, Right>>()
  for at, move in moves {
    invariant @slot_count == old @slot_count and @next_number == old @next_number
    invariant @has_identical_bans(old self)
    invariant lifted.size == at and every i in 0..at { (old self).get(moves[i].id) == lifted[i] }
    invariant every i in 0..at { @get(moves[i].id) is none }
    invariant every id: PairId {
      @get(id) == (old self).get(id) or any i in 0..at { moves[i].id == id }
    }

    lifted.push(@remove(move.id) else panic("no pair is moved twice at once"))
  }

  spec all = lifted
  for at, pair in take lifted {
    invariant @slot_count == old @slot_count and @next_number == old @next_number
    invariant @has_identical_bans(old self)
    invariant every i in 0..at { @get(moves[i].id) == Pair { ..all[i], slot: moves[i].to } }
    invariant every i in at..moves.size { @get(moves[i].id) is none }
    invariant every id: PairId { @get(id) == (old self).get(id) or is_moved(moves, id) }

    @seat(moves[at].id, Pair { ..pair, slot: moves[at].to })
  }
}

fn PairSlots.seat(edit self, id: PairId, take pair: Pair<Left, Right>) {
  proved require @is_free_for_both(pair.left, pair.right, pair.slot)
  proved require @get(id) is none and id.number < @next_number
  claim @get(id) == old pair
  claim every other: PairId { other == id or @get(other) == (old self).get(other) }
  claim @slot_count == old @slot_count and @next_number == old @next_number

  @lefts.put(pair.left, pair.slot, id)
  @rights.put(pair.right, pair.slot, id)
  @pairs[id] = pair
}

// The pair's own slot isn't free for either of its keys, so no chain moves anything into it.
fn PairSlots.move_out(edit self, id: PairId) -> List<Move> fails NoRoom {
  proved require @get(id) is some(pair) and not pair.is_pinned
  claim if fails { identical(self, old self) }
  claim @next_number == old @next_number
  claim if succeeds {
    @has_made(old self, result, newcomer: none) and is_moved(result, id)
  }

  claim if succeeds { @has_moved_out(old self, id, result) }
  claim if fails reason {
    @get(id) is some(pair) and @has_no_room(pair.left, pair.right, reason)
  }

  claim if succeeds and (old self).get(id) is some(pair) {
    every move in result {
      move.to != pair.slot and (move.from != pair.slot or move.id == id)
    }
  }

  claim if succeeds {
    (old self).has_room(id)
  } else {
    not (@has_room(id) and @has_no_pins() and @is_nobody_away())
  }

  claim every other: PairId {
    if other != id and (old self).get(other)?.slot == (old self).get(id)?.slot {
      @has_room(other) == (old self).has_room(other)
    }
  }

  pair = @pairs[id]
  room = @find_room(pair.left, pair.right)
  spec chain = room.moves
  moves = room.moves + [Move { id, from: pair.slot, to: room.slot }]
  prove moves[..moves.size - 1] == chain
  @apply(moves)
  prove every other: PairId {
    if other != id and (old self).get(other)?.slot == (old self).get(id)?.slot {
      @has_room(other) == (old self).has_room(other)
    }
  } by {
    @room_is_kept(old self, id, moves, other)
  }

  moves
}

fn PairSlots.undo(edit self, moves: [Move], before: ProofOnly<PairSlots<Left, Right>>) {
  proved require @has_moved_the_rest(before, moves) and @has_equivalent_bans(before)
  claim @slot_count == old @slot_count and @next_number == old @next_number
  claim @has_identical_bans(old self)
  claim every id: PairId {
    if (old self).get(id) is none { @get(id) is none } else { @get(id) == before.get(id) }
  }

  back = moves.map(move => Move { id: move.id, from: move.to, to: move.from })
  prove every i in 0..moves.size {
    back[i].id == moves[i].id and back[i].to == moves[i].from and back[i].from == moves[i].to
  }

  prove every id: PairId { is_moved(back, id) == is_moved(moves, id) }
  @apply(back)
}
