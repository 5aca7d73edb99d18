// Why swapping a chain frees a slot, and puts no key in one slot twice.

part of pairslots

spec fn PairSlots.is_left_only(self, left: Left, right: Right, slot: Int) -> Bool {
  @is_left_free(left, slot) and not @is_right_free(right, slot)
}

spec fn PairSlots.is_right_only(self, left: Left, right: Right, slot: Int) -> Bool {
  @is_right_free(right, slot) and not @is_left_free(left, slot)
}

// Whether the moves take away whatever these keys have in a slot.
spec fn PairSlots.vacates(self, moves: [Move], left: Left, right: Right, slot: Int) -> Bool {
  (if @id_by_left(left, slot) is some(id) { is_moved(moves, id) })
    and if @id_by_right(right, slot) is some(id) { is_moved(moves, id) }
}

// Whether a move brings either of these keys into a slot.
spec fn PairSlots.fills(self, move: Move, left: Left, right: Right, slot: Int) -> Bool {
  move.to == slot and @get(move.id) is some(pair) and (pair.left == left or pair.right == right)
}

// Whether each pair would land in seats that are left free, and that no other pair lands in.
spec fn PairSlots.can_apply(self, moves: [Move]) -> Bool {
  @may_move(moves) and @may_land(moves) and every j, move in moves {
    @get(move.id) is some(pair)
      and @vacates(moves, pair.left, pair.right, move.to)
      and every i in 0..j { not @fills(moves[i], pair.left, pair.right, move.to) }
  }
}

spec fn PairSlots.makes_room(self, left: Left, right: Right, room: Room) -> Bool {
  0 <= room.slot < @slot_count
    and @allows(left, right, room.slot)
    and @can_apply(room.moves)
    and is_a_swap(room.moves)
    and @vacates(room.moves, left, right, room.slot)
    and (every move in room.moves { not @fills(move, left, right, room.slot) })
    and every move in room.moves {
      @is_vacant_for_either(left, right, move.from) and @is_vacant_for_either(left, right, move.to)
    }
}

// Whether the moves only swap slots, so that each key has as many free ones as before.
spec fn is_a_swap(moves: [Move]) -> Bool {
  every one in moves {
    every other in moves { (one.to == other.from) == (one.from == other.to) }
  }
}

// Whether one of the keys has no pair in a slot, though a ban may keep it out.
spec fn PairSlots.is_vacant_for_either(self, left: Left, right: Right, slot: Int) -> Bool {
  @id_by_left(left, slot) is none or @id_by_right(right, slot) is none
}

// The pair before this one in a chain, which is the opposite of `after`.
spec fn PairSlots.before(self, id: PairId, left_free: Int, right_free: Int) -> PairId? {
  pair = try @get(id)
  if pair.slot == left_free {
    @id_by_right(pair.right, right_free)
  } else {
    @id_by_left(pair.left, left_free)
  }
}

spec fn PairSlots.is_on(self, route: Route, id: PairId) -> Bool {
  @get(id) is some(pair) and (pair.slot == route.left_free or pair.slot == route.right_free)
}

// A route starts at one end of a chain, so it can't go round in a circle.
spec fn PairSlots.is_route(self, route: Route) -> Bool {
  0 <= route.left_free < @slot_count
    and 0 <= route.right_free < @slot_count
    and route.left_free != route.right_free
    and not @is_closed(route.left_free)
    and not @is_closed(route.right_free)
    and route.first is some(first)
    and @is_on(route, first)
    and @before(first, route.left_free, route.right_free) is none
}

// Whether these are the first moves along a route, and `next` is the pair that follows them.
spec fn PairSlots.is_path(self, route: Route, moves: [Move], next: PairId?, pins: Pins) -> Bool {
  Route { first, left_free, right_free, .. } = route
  @may_move_with(moves, pins)
    and @may_land(moves)
    and (every move in moves {
      @is_on(route, move.id) and move.from + move.to == left_free + right_free
    })
    and (every i in 1..moves.size {
      @after(moves[i - 1].id, left_free, right_free) == moves[i].id
    })
    and if moves.size == 0 {
      next == first
    } else {
      first == moves[0].id and next == @after(moves[moves.size - 1].id, left_free, right_free)
    }
}

spec fn PairSlots.is_whole(self, route: Route, room: Room) -> Bool {
  room.slot == route.slot and @is_path(route, room.moves, none, :respected)
}

// Whether a route starts with the pair that keeps one of these keys out of its slot.
spec fn PairSlots.is_route_for(self, left: Left, right: Right, route: Route) -> Bool {
  @is_left_only(left, right, route.left_free)
    and @is_right_only(left, right, route.right_free)
    and route.first is not none
    and if route.slot == route.left_free {
      route.first == @id_by_right(right, route.slot)
    } else {
      route.slot == route.right_free and route.first == @id_by_left(left, route.slot)
    }
}

proof fn PairSlots.chain_makes_room(self, left: Left, right: Right, route: Route) {
  require @is_route_for(left, right, route)
  claim @is_route(route)
  claim every room: Room {
    if @is_whole(route, room) { @makes_room(left, right, room) }
  } by {
    @chain_can_be_swapped(route, room.moves)
    @chain_frees_its_slot(left, right, route, room.moves)
  }

  claim every room: Room {
    if @is_whole(route, room) { @is_chain_for(left, right, room.slot, room.moves) }
  }
}

proof fn PairSlots.chain_links_back(self, route: Route, moves: [Move]) {
  require @is_route(route), @is_path(route, moves, none, :respected)
  claim every i in 1..moves.size {
    @before(moves[i].id, route.left_free, route.right_free) == moves[i - 1].id
  } by {
    @before_undoes_after(route, moves[i - 1].id, moves[i].id)
  }
}

proof fn PairSlots.before_undoes_after(self, route: Route, id: PairId, next: PairId) {
  require route.left_free != route.right_free, @is_on(route, id)
  require @after(id, route.left_free, route.right_free) == next
  claim @before(next, route.left_free, route.right_free) == id and @is_on(route, next)
}

// Each pair's new seats are those of its two neighbors in the chain, which move too.
proof fn PairSlots.chain_can_be_swapped(self, route: Route, moves: [Move]) {
  require @is_route(route), @is_path(route, moves, none, :respected)
  claim @can_apply(moves)

  @chain_links_back(route, moves)
  prove every i in 0..moves.size {
    if @before(moves[i].id, route.left_free, route.right_free) is some(id) {
      i > 0 and id == moves[i - 1].id
    }
  }

  prove every i in 0..moves.size {
    if @after(moves[i].id, route.left_free, route.right_free) is some(id) {
      i + 1 < moves.size and id == moves[i + 1].id
    }
  }

  prove every move in moves {
    @get(move.id) is some(pair) and @vacates(moves, pair.left, pair.right, move.to)
  }
}

// A pair that would fill the slot again isn't the first, so the chain came to it through one of the
// two keys. That key would then have both slots taken.
proof fn PairSlots.chain_frees_its_slot(
  self,
  left: Left,
  right: Right,
  route: Route,
  moves: [Move],
) {
  require @is_route_for(left, right, route),
    @is_route(route),
    @is_path(route, moves, none, :respected)
  claim @vacates(moves, left, right, route.slot)
  claim every i in 0..moves.size { not @fills(moves[i], left, right, route.slot) }

  @chain_links_back(route, moves)
}
