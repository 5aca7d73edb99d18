// Finds a slot for two keys, and the moves that would free it. Nothing here changes the table.
//
// Say that slot A is free only for the left key, and slot B only for the right one. The right key's
// pair in A could move to B, if its other key's pair in B moved to A, and so on. Those pairs are a
// chain. It only ever enters a left key by slot A, so it can't reach the one that has A free, and
// once it's swapped, A is free for both. The same goes for B and a chain from the left key.
//
// A key that's away in a slot stops a chain just as a pinned pair there would.

part of pairslots

// A slot that's free for two keys once these moves have been made.
type Room { slot: Int, moves: List<Move> }

// A chain that would free `slot`, which is one of the two that it swaps. It starts with the pair
// that's in the way.
type Route { slot: Int, first: PairId?, left_free: Int, right_free: Int }

fn PairSlots.find_room(self, left: Left, right: Right) -> Room fails NoRoom {
  claim if succeeds { @makes_room(left, right, result) }
  claim if succeeds { @is_best_room(left, right, result.slot, result.moves) }
  claim if fails reason { @has_no_room(left, right, reason) }
  claim if succeeds { @has_chain(left, right, result.moves.size) }
  claim every length: Int {
    if @has_chain(left, right, length) { succeeds and result.moves.size <= length }
  }

  lefts = @free_slots(@lefts.row(left), @bans.lefts.row(left))
  rights = @free_slots(@rights.row(right), @bans.rights.row(right))
  start = @bans.lowest_open  // No lower slot is free for anyone.
  if lefts.first_with(rights, start) is some(slot) { return Room { slot, moves: [] } }

  // If one key is full, the other's free slots aren't listed, since there may be very many.
  lowest_left = lefts.first_from(start) else fail :left_is_full
  lowest_right = rights.first_from(start) else fail :right_is_full

  // No slot is free for both, so there are no more slots to list than the keys have pairs and
  // marks.
  left_slots = lefts.list_from(lowest_left)
  right_slots = rights.list_from(lowest_right)
  match @search(left, right, left_slots, right_slots, :respected) {
    :best(chain) => @room_by(left, right, chain)
    :no_chain(pins) => {
      proof @a_chain_ends_unless_keys_are_away(left, right)
      proof @no_pins_are_as_good_as_ignored(left, right)

      // Pins are only to blame if there'd be a chain without them. The search may have ruled that
      // out already, and if nobody's away, there always would be.
      are_pins_to_blame = pins is :respected
        and (@bans.is_nobody_away()
          or @search(left, right, left_slots, right_slots, :ignored) is :best(_))
      fail if are_pins_to_blame { NoRoom.chains_are_pinned } else { NoRoom.keys_are_away }
    }
  }
}

fn PairSlots.free_slots(
  self,
  taken: read Map<Int, PairId>?,
  marks: read SlotSet?,
) -> FreeSlots<PairId> {
  FreeSlots { slot_count: @slot_count, taken, marks, closed: @bans.closed }
}

fn PairSlots.route(self, left: Left, right: Right, chain: Chain) -> Route {
  Chain { left_free, right_free, .. } = chain
  if chain.starts_at_left {
    Route { slot: right_free, first: @id_by_left(left, right_free), left_free, right_free }
  } else {
    Route { slot: left_free, first: @id_by_right(right, left_free), left_free, right_free }
  }
}

// Lists the moves along the best chain. Whichever key it started from, it leaves a pair in
// left_free by its left key, and one in right_free by its right key.
fn PairSlots.room_by(self, left: Left, right: Right, chain: Chain) -> Room {
  proved require @is_best_chain(left, right, chain, :respected)
  claim @makes_room(left, right, result) and result.moves.size == chain.length
  claim @is_best_room(left, right, result.slot, result.moves)

  route = @route(left, right, chain)
  proof @chain_makes_room(left, right, route)

  Route { slot, first, left_free, right_free } = route
  var moves = List<Move>(), next = first
  while next is some(id) {
    invariant @has_walked(route, moves, next, :respected)
    decreases @pairs.size - moves.size

    proof @walks_on(route, moves, id, :respected)
    pair = @pairs[id]
    if pair.slot == left_free {
      moves.push(Move { id, from: left_free, to: right_free })
      next = @id_by_left(pair.left, right_free)
    } else {
      moves.push(Move { id, from: right_free, to: left_free })
      next = @id_by_right(pair.right, left_free)
    }
  }

  proof @best_chain_is_best_room(left, right, chain, moves)
  Room { slot, moves }
}
