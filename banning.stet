// Marks keys away and closes slots, which work alike, and finds new places for the pairs in the
// way.

part of pairslots

fn PairSlots.ban(edit self, who: Who<Left, Right>, slots: [Int]) -> List<Move> fails NotEmptied {
  claim if succeeds { @has_banned(old self, who, slots, result) }
  claim if fails reason {
    @is_unchanged(old self)
      and (old self).cannot_ban(who, slots, (old self).ids_in_the_way(who, slots), reason)
  }

  claim @next_number == old @next_number

  if not @has_slots(slots) { fail :no_such_slot }
  leaving = @ids_in_the_way(who, slots)
  @refuse_if_pinned(leaving)

  // A refusal mustn't lift a ban that was there before.
  fresh = slots.filter(slot => not @bans.has(who, slot))
  taken = @take_out(leaving)
  @bans.add(who, fresh)

  var journeys = Journeys.new()
  for at, id in leaving {
    invariant @has_traveled(old self, journeys, leaving[at..]) and @next_number == old @next_number
    invariant @has_set(old self, who, slots, true)
    invariant @has_put_back_each(old self, who, slots, leaving[..at])

    spec before = self
    spec earlier = journeys
    moves = @put_back(id, taken[at]) catch reason {
      proof @cannot_go_back(old self, who, slots, leaving[..at], id, reason)
      @bans.lift(who, fresh)
      @undo(journeys, proof_only(old self), proof_only(leaving[at..]))
      @return_to_seats(leaving[at..], taken[at..], proof_only(old self))
      fail :stuck(id, reason)
    }

    journeys.record(moves)
    proof @travels_back(old self, before, earlier, leaving[at..], moves, journeys)
    proof @one_more_is_put_back(old self, before, who, slots, leaving, at, moves[..moves.size - 1])
  }

  made = journeys.net_moves()
  proof @net_moves_are_made(old self, journeys, made, [])
  made
}

fn PairSlots.lift(edit self, who: Who<Left, Right>, slots: [Int]) fails NoSuchSlot {
  if not @has_slots(slots) { fail NoSuchSlot {} }
  @bans.lift(who, slots)
}

fn PairSlots.has_slots(self, slots: [Int]) -> Bool { slots.all(slot => 0 <= slot < @slot_count) }

// The pairs that a ban would move, oldest first. Only closing has to look at every pair.
fn PairSlots.ids_in_the_way(self, who: Who<Left, Right>, slots: [Int]) -> List<PairId> {
  claim every id: PairId { result.has(id) == @is_in_the_way(id, who, slots) }
  claim is_oldest_first(result)

  ids = match who {
    :left(left) => slots.filter_map(slot => @id_by_left(left, slot))
    :right(right) => slots.filter_map(slot => @id_by_right(right, slot))
    :everyone => {
      closing = Set.of(slots)
      @pairs.filter_map((id, pair) => if closing.has(pair.slot) { id } else { none })
    }
  }

  // A slot may be listed twice.
  Set.of(ids).keys().sorted_by(id => id.number)
}

fn PairSlots.take_out(edit self, ids: [PairId]) -> List<Pair<Left, Right>> {
  proved require is_oldest_first(ids) and every id in ids { @get(id) is not none }
  claim @has_lifted_out(old self, ids, result)

  var taken = List<Pair<Left, Right>>()
  for at, id in ids {
    invariant @has_lifted_out(old self, ids[..at], taken)

    taken.push(@remove(id) else panic("no pair is in the way twice"))
  }

  taken
}

// Puts a pair that was taken out where a new pair of its keys would go. Its own move is the last.
fn PairSlots.put_back(edit self, id: PairId, pair: Pair<Left, Right>) -> List<Move> fails NoRoom {
  proved require @get(id) is none and id.number < @next_number
  claim if fails reason {
    identical(self, old self) and @has_no_room(pair.left, pair.right, reason)
  }

  claim @next_number == old @next_number
  claim if succeeds {
    @has_returned(old self, id, pair, result)
      and @has_put_back(old self, id, pair, result[..result.size - 1])
  }

  Room { slot, moves } = @find_room(pair.left, pair.right)
  @apply(moves)
  @seat(id, Pair { ..pair, slot })
  moves + [Move { id, from: pair.slot, to: slot }]
}

fn PairSlots.return_to_seats(
  edit self,
  ids: [PairId],
  taken: [Pair<Left, Right>],
  start: ProofOnly<PairSlots<Left, Right>>,
) {
  proved require is_oldest_first(ids) and @lacks_only(start, ids) and start.has_pairs(ids, taken)
  proved require @has_equivalent_bans(start)
  claim @lacks_only(start, []) and @has_identical_bans(old self)

  for at, id in ids {
    invariant @lacks_only(start, ids[at..]) and @has_identical_bans(old self)

    @seat(id, taken[at])
  }
}
