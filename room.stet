// Finds a slot for two keys, and the moves that would free it. Nothing here changes the table.
//
// Say that slot A is free only for the left key, and slot B only for the right one. The right key's
// pair in A could move to B, if its other key's pair in B moved to A, and so on. Those pairs are a
// chain. It only ever enters a left key by slot A, so it can't reach the one that has A free, and
// once it's swapped, A is free for both. The same goes for B and a chain from the left key.

part of pairslots

// A slot that's free for two keys once these moves have been made.
type Room { slot: Int, moves: List<Move> }

// A chain that would free `slot`, which is one of the two that it swaps. It starts with the pair
// that's in the way.
type Route { slot: Int, first: PairId?, left_free: Int, right_free: Int }

// What came of following one chain, or the best that came of several.
type Walk = usable(Room) | too_long | pinned

fn PairSlots.find_room(self, left: Left, right: Right) -> Room fails NoRoom {
  claim if succeeds { @makes_room(left, right, result) }
  claim if succeeds { @is_best_room(left, right, result.slot, result.moves) }
  claim if fails reason { @has_no_room(left, right, reason) }
  claim if succeeds { @has_chain(left, right, result.moves.size) }
  claim every length: Int {
    if @has_chain(left, right, length) { succeeds and result.moves.size <= length }
  }

  claim fails NoRoom.left_is_full == not @left_has_room(left)
  claim fails NoRoom.right_is_full == (@left_has_room(left) and not @right_has_room(right))
  claim if fails NoRoom.chains_are_pinned { not @has_no_pins() }

  if @lefts.first_free_with(left, @rights, right, @slot_count) is some(slot) {
    return Room { slot, moves: [] }
  }

  // Every slot is taken on one side or the other, so there are no more slots to list than pairs.
  left_slots = @lefts.free_slots(left, @slot_count)
  right_slots = @rights.free_slots(right, @slot_count)
  if left_slots.is_empty() { fail :left_is_full }
  if right_slots.is_empty() { fail :right_is_full }

  // The limit doubles, so that no chain is followed much further than the shortest one goes.
  var limit = 1
  loop {
    decreases max(@pairs.size - limit, 0)

    match take @best_walk(left, right, left_slots, right_slots, limit) {
      :usable(room) => return room
      :too_long => limit *= 2
      :pinned => fail :chains_are_pinned
    }
  }
}

// Tries each of the left key's free slots with each of the right key's, from both keys.
fn PairSlots.best_walk(
  self,
  left: Left,
  right: Right,
  left_slots: [Int],
  right_slots: [Int],
  limit: Int,
) -> Walk {
  proved require every slot in left_slots { @is_left_only(left, right, slot) }
  proved require every slot in right_slots { @is_right_only(left, right, slot) }
  proved require @lists_free_slots(left, right, left_slots, right_slots)
  proved require limit >= 1 and left_slots.size > 0 and right_slots.size > 0
  claim @is_sound(left, right, result) and @is_plausible(result, limit)
  claim if result is :pinned { not @has_no_pins() }
  claim if result is :usable(room) { @has_chain(left, right, room.moves.size) }
  claim if result is :usable(room) { @wins_ties(left, right, room.slot, room.moves) }
  claim every left_free in left_slots {
    every right_free in right_slots {
      @is_beaten(left, right, left_free, right_free, result, limit)
    }
  }

  var best = Walk.pinned
  for i, left_free in left_slots {
    for j, right_free in right_slots {
      invariant @is_sound(left, right, best) and @is_plausible(best, limit)
      invariant if best is :pinned and i + j > 0 { not @has_no_pins() }
      invariant if best is :usable(room) { @has_chain(left, right, room.moves.size) }
      invariant if best is :usable(room) { @wins_ties(left, right, room.slot, room.moves) }
      invariant every a in left_slots[..i] {
        every b in right_slots { @is_beaten(left, right, a, b, best, limit) }
      }

      invariant every b in right_slots[..j] { @is_beaten(left, right, left_free, b, best, limit) }

      from_right = Route {
        slot: left_free,
        first: @id_by_right(right, left_free),
        left_free,
        right_free,
      }

      from_left = Route {
        slot: right_free,
        first: @id_by_left(left, right_free),
        left_free,
        right_free,
      }

      proof @chain_makes_room(left, right, from_right)
      proof @chain_makes_room(left, right, from_left)
      proof @earlier_slots_are_beaten(left, right, left_slots, right_slots, i, j, best, limit)
      spec earlier = best
      @improve(edit best, from_right, limit)
      proof @first_found_wins_ties(left, right, from_right, earlier, best, limit)
      spec so_far = best
      @improve(edit best, from_left, limit)
      proof @first_found_wins_ties(left, right, from_left, so_far, best, limit)

      // No slot is free for both keys, so nothing can beat one move.
      if best is :usable(room) and room.moves.size == 1 { return best }
    }
  }

  best
}

// Follows one more chain, and keeps the outcome if it's better. The earlier chain wins a tie.
fn PairSlots.improve(self, edit best: Walk, route: Route, limit: Int) {
  proved require @is_route(route)
  proved require limit >= 1 and @is_plausible(best, limit)
  claim @is_plausible(best, limit)
  claim if best is :pinned { not @has_no_pins() }
  claim if best is :usable(room) and best != old best {
    @is_whole(route, room)
      and @is_usable_route(route, room.moves.size)
      and (old best).rules_out(room.moves.size, limit)
  }

  claim every length: Int {
    if best.rules_out(length, limit) {
      (old best).rules_out(length, limit) and not @is_usable_route(route, length)
    }
  }

  reach = if best is :usable(room) { room.moves.size - 1 } else { limit }
  walk = @walk(route, reach)
  if walk is :usable(_) or best is :pinned { best = walk }
}

// Follows a chain for at most `limit` pairs. Whichever key it started from, it leaves a pair in
// left_free by its left key, and one in right_free by its right key.
fn PairSlots.walk(self, route: Route, limit: Int) -> Walk {
  proved require @is_route(route)
  proved require limit >= 0
  claim @is_plausible(result, limit)
  claim if result is :pinned { not @has_no_pins() }
  claim if result is :usable(room) {
    @is_whole(route, room) and @is_usable_route(route, room.moves.size)
  }

  claim every length: Int {
    if result.rules_out(length, limit) { not @is_usable_route(route, length) }
  }

  Route { slot, first, left_free, right_free } = route
  var moves = List<Move>(), next = first
  while next is some(id) {
    invariant @is_path(route, moves, next) and moves.size <= limit
    invariant every length: Int {
      @is_usable_route(route, length)
        == @is_usable(next, left_free, right_free, length - moves.size)
    }

    proof @path_leaves_a_pair(route, moves, id)
    if moves.size >= limit { return :too_long }
    pair = @pairs[id]
    if pair.is_pinned { return :pinned }

    if pair.slot == left_free {
      moves.push(Move { id, from: left_free, to: right_free })
      next = @id_by_left(pair.left, right_free)
    } else {
      moves.push(Move { id, from: right_free, to: left_free })
      next = @id_by_right(pair.right, left_free)
    }
  }

  :usable(Room { slot, moves })
}
