// Finds a slot for two keys, and the moves that would free it. Nothing here changes the table.
//
// Say that slot A is free only for the left key, and slot B only for the right one. The right key's
// pair in A could move to B, if its other key's pair in B moved to A, and so on. Those pairs are a
// chain. It only ever enters a left key by slot A, so it can't reach the one that has A free, and
// once it's swapped, A is free for both. The same goes for B and a chain from the left key.

part of pairslots

// A slot that's free for two keys once these moves have been made.
type Room { slot: Int, moves: List<Move> }

// A chain that would free `slot`, which is one of the two that it swaps. It starts with the pair
// that's in the way.
type Route { slot: Int, first: PairId?, left_free: Int, right_free: Int }

// What came of following one chain, or the best that came of several.
type Walk = usable(Room) | too_long | pinned

fn PairSlots.find_room(self, left: Left, right: Right) -> Room fails NoRoom {
  claim if succeeds { @makes_room(left, right, result) }

  if @lefts.first_free_with(left, @rights, right, @slot_count) is some(slot) {
    return Room { slot, moves: [] }
  }

  // Every slot is taken on one side or the other, so there are no more slots to list than pairs.
  left_slots = @lefts.free_slots(left, @slot_count)
  right_slots = @rights.free_slots(right, @slot_count)
  if left_slots.is_empty() { fail :left_is_full }
  if right_slots.is_empty() { fail :right_is_full }

  // The limit doubles, so that no chain is followed much further than the shortest one goes.
  var limit = 1
  loop {
    match take @best_walk(left, right, left_slots, right_slots, limit) {
      :usable(room) => return room
      :too_long => limit *= 2
      :pinned => fail :chains_are_pinned
    }
  }
}

// Tries each of the left key's free slots with each of the right key's, from both keys.
fn PairSlots.best_walk(
  self,
  left: Left,
  right: Right,
  left_slots: [Int],
  right_slots: [Int],
  limit: Int,
) -> Walk {
  proved require every slot in left_slots { @is_left_only(left, right, slot) }
  proved require every slot in right_slots { @is_right_only(left, right, slot) }
  claim @is_sound(left, right, result)

  var best = Walk.pinned
  for left_free in left_slots {
    invariant @is_sound(left, right, best)

    for right_free in right_slots {
      invariant @is_sound(left, right, best)

      from_right = Route {
        slot: left_free,
        first: @id_by_right(right, left_free),
        left_free,
        right_free,
      }

      from_left = Route {
        slot: right_free,
        first: @id_by_left(left, right_free),
        left_free,
        right_free,
      }

      proof @chain_makes_room(left, right, from_right)
      proof @chain_makes_room(left, right, from_left)
      @improve(edit best, from_right, limit)
      @improve(edit best, from_left, limit)

      // No slot is free for both keys, so nothing can beat one move.
      if best is :usable(room) and room.moves.size == 1 { return best }
    }
  }

  best
}

// Follows one more chain, and keeps the outcome if it's better. The earlier chain wins a tie.
fn PairSlots.improve(self, edit best: Walk, route: Route, limit: Int) {
  proved require @is_route(route)
  claim if best is :usable(room) { best == old best or @is_whole(route, room) }

  reach = if best is :usable(room) { room.moves.size - 1 } else { limit }
  walk = @walk(route, reach)
  if walk is :usable(_) or best is :pinned { best = walk }
}

// Follows a chain for at most `limit` pairs. Whichever key it started from, it leaves a pair in
// left_free by its left key, and one in right_free by its right key.
fn PairSlots.walk(self, route: Route, limit: Int) -> Walk {
  proved require @is_route(route)
  claim if result is :usable(room) { @is_whole(route, room) }

  Route { slot, first, left_free, right_free } = route
  var moves = List<Move>(), next = first
  while next is some(id) {
    invariant @is_path(route, moves, next)

    if moves.size >= limit { return :too_long }
    pair = @pairs[id]
    if pair.is_pinned { return :pinned }

    if pair.slot == left_free {
      moves.push(Move { id, from: left_free, to: right_free })
      next = @id_by_left(pair.left, right_free)
    } else {
      moves.push(Move { id, from: right_free, to: left_free })
      next = @id_by_right(pair.right, left_free)
    }
  }

  :usable(Room { slot, moves })
}
