// Marks keys away and closes slots, which work alike, and finds new places for the pairs in the
// way.

part of pairslots

fn PairSlots.ban(edit self, who: Who<Left, Right>, slots: [Int]) -> List<Move> fails NotEmptied {
  if not @has_slots(slots) { fail :no_such_slot }
  leaving = @ids_in_the_way(who, slots)
  if leaving.first_where(id => @pairs[id].is_pinned) is some(id) { fail :pinned(id) }

  // A refusal mustn't lift a ban that was there before.
  fresh = slots.filter(slot => not @bans.has(who, slot))
  taken = @take_out(leaving)
  @bans.add(who, fresh)

  var journeys = Journeys.new()
  for at, id in leaving {
    moves = @put_back(id, taken[at]) catch reason {
      @bans.lift(who, fresh)
      @undo(journeys.net_moves(), proof_only(old self))
      @return_to_seats(leaving[at..], taken[at..])
      fail :stuck(id, reason)
    }

    journeys.record(moves)
  }

  journeys.net_moves()
}

fn PairSlots.lift(edit self, who: Who<Left, Right>, slots: [Int]) fails NoSuchSlot {
  if not @has_slots(slots) { fail NoSuchSlot {} }
  @bans.lift(who, slots)
}

fn PairSlots.has_slots(self, slots: [Int]) -> Bool { slots.all(slot => 0 <= slot < @slot_count) }

// The pairs that a ban would move, oldest first. Only closing has to look at every pair.
fn PairSlots.ids_in_the_way(self, who: Who<Left, Right>, slots: [Int]) -> List<PairId> {
  banned = Set.of(slots)
  ids = match who {
    :left(left) => banned.filter_map(slot => @id_by_left(left, slot))
    :right(right) => banned.filter_map(slot => @id_by_right(right, slot))
    :everyone => @pairs.filter_map((id, pair) => if banned.has(pair.slot) { id } else { none })
  }

  ids.sorted_by(id => id.number)
}

fn PairSlots.take_out(edit self, ids: [PairId]) -> List<Pair<Left, Right>> {
  var taken = List<Pair<Left, Right>>()
  for id in ids {
    taken.push(@remove(id) else panic("no pair is in the way twice"))
  }

  taken
}

// Puts a pair that was taken out where a new pair of its keys would go. Its own move is the last.
fn PairSlots.put_back(edit self, id: PairId, pair: Pair<Left, Right>) -> List<Move> fails NoRoom {
  Room { slot, moves } = @find_room(pair.left, pair.right)
  @apply(moves)
  @seat(id, Pair { ..pair, slot })
  moves + [Move { id, from: pair.slot, to: slot }]
}

fn PairSlots.return_to_seats(edit self, ids: [PairId], taken: [Pair<Left, Right>]) {
  for at, id in ids { @seat(id, taken[at]) }
}
