// Empties a slot, by finding a new place for each of its pairs in turn. Each stays in the table
// until its turn comes, whereas banning.stet takes them all out first.

part of pairslots

// The claims on `empty_slot` say what this does.
fn PairSlots.empty(edit self, slot: Int) -> List<Move> fails NotEmptied {
  if not 0 <= slot < @slot_count { fail :no_such_slot }
  leaving = @ids_in(slot)
  @refuse_if_pinned(leaving)

  var journeys = Journeys.new()
  for at, id in leaving {
    invariant @has_traveled(old self, journeys, []) and @next_number == old @next_number
    invariant @has_identical_bans(old self)
    invariant @has_moved_out_each(old self, leaving[..at])
    invariant every i in at..leaving.size {
      @has_room(leaving[i]) == (old self).has_room(leaving[i])
    }

    invariant every i in 0..at { (old self).has_room(leaving[i]) }
    invariant if (old self).has_no_pins() { @has_no_pins() }
    invariant every i in at..leaving.size { @get(leaving[i]) == (old self).get(leaving[i]) }
    invariant every other: PairId {
      @get(other)?.slot != slot or any i in at..leaving.size { leaving[i] == other }
    }

    spec before = self
    spec earlier = journeys
    moves = @move_out(id) catch reason {
      proof @gets_stuck(old self, leaving[..at], id, reason)
      @undo(journeys, proof_only(old self), proof_only([]))
      fail :stuck(id, reason)
    }

    journeys.record(moves)
    proof @travels_on(old self, before, earlier, moves, journeys)
    proof @one_more_moves_out(old self, before, leaving, at, moves)
  }

  journeys.net_moves()
}

// Emptying, marking and closing do this before they try any of the pairs that have to leave.
fn PairSlots.refuse_if_pinned(self, leaving: [PairId]) fails NotEmptied {
  if leaving.first_where(id => @pairs[id].is_pinned) is some(id) { fail :pinned(id) }
}

// Moves a pair to where a new pair of its keys would go. Its own move is the last. Its own slot
// isn't free for either of its keys, so no chain moves anything into that.
fn PairSlots.move_out(edit self, id: PairId) -> List<Move> fails NoRoom {
  proved require @get(id) is some(pair) and not pair.is_pinned
  claim if fails { identical(self, old self) }
  claim @next_number == old @next_number
  claim if succeeds {
    @has_made(old self, result, newcomer: none) and is_moved(result, id)
  }

  claim if succeeds { @has_moved_out(old self, id, result) }
  claim if fails reason {
    @get(id) is some(pair) and @has_no_room(pair.left, pair.right, reason)
  }

  claim if succeeds and (old self).get(id) is some(pair) {
    every move in result {
      move.to != pair.slot and (move.from != pair.slot or move.id == id)
    }
  }

  claim if succeeds {
    (old self).has_room(id)
  } else {
    not (@has_room(id) and @has_no_pins() and @is_nobody_away())
  }

  claim every other: PairId {
    if other != id and (old self).get(other)?.slot == (old self).get(id)?.slot {
      @has_room(other) == (old self).has_room(other)
    }
  }

  pair = @pairs[id]
  room = @find_room(pair.left, pair.right)
  spec chain = room.moves
  moves = room.moves + [Move { id, from: pair.slot, to: room.slot }]
  prove moves[..moves.size - 1] == chain
  @apply(moves)
  prove every other: PairId {
    if other != id and (old self).get(other)?.slot == (old self).get(id)?.slot {
      @has_room(other) == (old self).has_room(other)
    }
  } by {
    @room_is_kept(old self, id, moves, other)
  }

  moves
}
