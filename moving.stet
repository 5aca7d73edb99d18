// Puts pairs in their seats, and moves them. The callers have found that there is room.

part of pairslots

fn PairSlots.insert(edit self, take pair: Pair<Left, Right>) -> PairId {
  proved require @is_free_for_both(pair.left, pair.right, pair.slot)
  claim (old self).get(result) is none and @get(result) == old pair
  claim every id: PairId { id == result or @get(id) == (old self).get(id) }
  claim @slot_count == old @slot_count
  claim result.number == old @next_number

  id = PairId { number: @next_number }
  @next_number = @next_number.checked_add(1) else ids_have_run_out()
  @seat(id, pair)
  id
}

fn ids_have_run_out() -> never { panic("2^63 pairs have been added to one table") }

// Every pair is taken out before any is put back, since each may need a seat that another leaves.
fn PairSlots.apply(edit self, moves: [Move]) {
  proved require @can_apply(moves)
  claim @has_made(old self, moves, newcomer: none) and @next_number == old @next_number

  var lifted = List<Pair<Left, Right>>()
  for at, move in moves {
    invariant @slot_count == old @slot_count and @next_number == old @next_number
    invariant @has_identical_bans(old self)
    invariant lifted.size == at and every i in 0..at { (old self).get(moves[i].id) == lifted[i] }
    invariant every i in 0..at { @get(moves[i].id) is none }
    invariant every id: PairId {
      @get(id) == (old self).get(id) or any i in 0..at { moves[i].id == id }
    }

    lifted.push(@remove(move.id) else panic("no pair is moved twice at once"))
  }

  spec all = lifted
  for at, pair in take lifted {
    invariant @slot_count == old @slot_count and @next_number == old @next_number
    invariant @has_identical_bans(old self)
    invariant every i in 0..at { @get(moves[i].id) == Pair { ..all[i], slot: moves[i].to } }
    invariant every i in at..moves.size { @get(moves[i].id) is none }
    invariant every id: PairId { @get(id) == (old self).get(id) or is_moved(moves, id) }

    @seat(moves[at].id, Pair { ..pair, slot: moves[at].to })
  }
}

fn PairSlots.seat(edit self, id: PairId, take pair: Pair<Left, Right>) {
  proved require @is_free_for_both(pair.left, pair.right, pair.slot)
  proved require @get(id) is none and id.number < @next_number
  claim @get(id) == old pair
  claim every other: PairId { other == id or @get(other) == (old self).get(other) }
  claim @slot_count == old @slot_count and @next_number == old @next_number

  @lefts.put(pair.left, pair.slot, id)
  @rights.put(pair.right, pair.slot, id)
  @pairs[id] = pair
}
