// Finds a slot for two keys, and the moves that would free it. Nothing here changes the table.
//
// Say that slot A is free only for the left key, and slot B only for the right one. The right key's
// pair in A could move to B, if its other key's pair in B moved to A, and so on. Those pairs are a
// chain. It only ever enters a left key by slot A, so it can't reach the one that has A free, and
// once it's swapped, A is free for both. The same goes for B and a chain from the left key.
//
// A key that's away in a slot stops a chain just as a pinned pair there would.

part of pairslots

// A slot that's free for two keys once these moves have been made.
type Room { slot: Int, moves: List<Move> }

// A chain that would free `slot`, which is one of the two that it swaps. It starts with the pair
// that's in the way.
type Route { slot: Int, first: PairId?, left_free: Int, right_free: Int }

fn PairSlots.find_room(self, left: Left, right: Right) -> Room fails NoRoom {
  claim if succeeds { @makes_room(left, right, result) }
  claim if succeeds { @is_best_room(left, right, result.slot, result.moves) }
  claim if fails reason { @has_no_room(left, right, reason) }
  claim if succeeds { @has_chain(left, right, result.moves.size) }
  claim every length: Int {
    if @has_chain(left, right, length) { succeeds and result.moves.size <= length }
  }

  claim fails NoRoom.left_is_full == not @left_has_room(left)
  claim fails NoRoom.right_is_full == (@left_has_room(left) and not @right_has_room(right))
  claim if fails NoRoom.chains_are_pinned { not @has_no_pins() }
  claim if fails NoRoom.keys_are_away { not @is_nobody_away() }

  lefts = @free_slots(@lefts.row(left), @bans.lefts.row(left))
  rights = @free_slots(@rights.row(right), @bans.rights.row(right))
  if lefts.first_with(rights, @bans.lowest_open) is some(slot) { return Room { slot, moves: [] } }

  // If one key is full, the other's free slots aren't listed, since there may be very many.
  lowest_left = lefts.first_from(0) else fail :left_is_full
  lowest_right = rights.first_from(0) else fail :right_is_full

  // No slot is free for both, so there are no more slots to list than the keys have pairs and
  // marks.
  left_slots = lefts.list_from(lowest_left)
  right_slots = rights.list_from(lowest_right)
  proof @a_chain_ends_unless_keys_are_away(left, right)
  if @search(left, right, left_slots, right_slots, :respected) is some(chain) {
    return @room_by(left, right, chain)
  }

  proof @no_pins_are_as_good_as_ignored(left, right)

  // Pins are only to blame if there'd be a chain without them, as there always is if nobody's away.
  if @bans.is_nobody_away() or @search(left, right, left_slots, right_slots, :ignored) is not none {
    fail :chains_are_pinned
  }

  fail :keys_are_away
}

fn PairSlots.free_slots(
  self,
  taken: read Map<Int, PairId>?,
  marks: read SlotSet?,
) -> FreeSlots<PairId> {
  FreeSlots { slot_count: @slot_count, taken, marks, closed: @bans.closed }
}

// The best usable chain, if there's one. It fails if it finds that marks alone stop them all.
fn PairSlots.search(
  self,
  left: Left,
  right: Right,
  left_slots: [Int],
  right_slots: [Int],
  pins: Pins,
) -> Chain? fails NoRoom {
  proved require @has_no_common_slot(left, right)
    and @lists_free_slots(left, right, left_slots, right_slots)
  claim if fails reason {
    reason is :keys_are_away and not @has_unpinned_chain(left, right)
  }

  claim if succeeds and result is some(chain) {
    @is_best_chain(left, right, chain, pins) and @has_chain_with(left, right, chain.length, pins)
  }

  claim every length: Int {
    if @has_chain_with(left, right, length, pins) {
      succeeds and result is some(chain) and chain.length <= length
    }
  }

  starts = @first_bundles(left, right, left_slots, right_slots)

  // The limit doubles, so that no chain is followed much further than the shortest one goes.
  var limit = 1, looks = 0
  loop {
    decreases max(@pairs.size + 1 - limit, 0)

    best = @best_chain(proof_only(left), proof_only(right), starts, limit, pins, edit looks)
    proof @search_is_complete(left, right, best, limit, pins)
    match best {
      :usable(chain) => return chain
      :too_long => limit *= 2
      :blocked => return none
    }

    most_keys = @keys_worth_visiting(looks, left_slots.size + right_slots.size)
    if most_keys > 0 and @is_hemmed_in(left, right, left_slots, right_slots, most_keys) {
      fail :keys_are_away
    }
  }
}

fn PairSlots.route(self, left: Left, right: Right, chain: Chain) -> Route {
  Chain { left_free, right_free, .. } = chain
  if chain.starts_at_left {
    Route { slot: right_free, first: @id_by_left(left, right_free), left_free, right_free }
  } else {
    Route { slot: left_free, first: @id_by_right(right, left_free), left_free, right_free }
  }
}

// Lists the moves along the best chain. Whichever key it started from, it leaves a pair in
// left_free by its left key, and one in right_free by its right key.
fn PairSlots.room_by(self, left: Left, right: Right, chain: Chain) -> Room {
  proved require @is_best_chain(left, right, chain, :respected)
  claim @makes_room(left, right, result) and result.moves.size == chain.length
  claim @is_best_room(left, right, result.slot, result.moves)

  route = @route(left, right, chain)
  proof @chain_makes_room(left, right, route)

  Route { slot, first, left_free, right_free } = route
  var moves = List<Move>(), next = first
  while next is some(id) {
    invariant @has_walked(route, moves, next, :respected)
    decreases @pairs.size - moves.size

    proof @walks_on(route, moves, id, :respected)
    pair = @pairs[id]
    if pair.slot == left_free {
      moves.push(Move { id, from: left_free, to: right_free })
      next = @id_by_left(pair.left, right_free)
    } else {
      moves.push(Move { id, from: right_free, to: left_free })
      next = @id_by_right(pair.right, left_free)
    }
  }

  proof @best_chain_is_best_room(left, right, chain, moves)
  Room { slot, moves }
}
