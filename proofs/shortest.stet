// Why the least usable chain is the one that the rules choose.

part of pairslots

spec fn PairSlots.is_usable_route(self, route: Route, length: Int, pins: Pins) -> Bool {
  @is_usable(route.first, route.left_free, route.right_free, length, pins)
}

// Whether a chain would make room for these keys, is usable, and has no more pairs than it says.
spec fn PairSlots.will_do(self, left: Left, right: Right, chain: Chain, pins: Pins) -> Bool {
  route = @route(left, right, chain)
  @is_route_for(left, right, route) and @is_usable_route(route, chain.length, pins)
}

// Whether no slot is free for both keys.
spec fn PairSlots.has_no_common_slot(self, left: Left, right: Right) -> Bool {
  every slot in 0..@slot_count { not @is_free_for_both(left, right, slot) }
}

spec fn PairSlots.is_best_chain(self, left: Left, right: Right, chain: Chain, pins: Pins) -> Bool {
  @has_no_common_slot(left, right) and @will_do(left, right, chain, pins) and every other: Chain {
    if @will_do(left, right, other, pins) { chain <= other }
  }
}

// Whether these are the first moves along a route, which is then as usable as what's left of it.
spec fn PairSlots.has_walked(self, route: Route, moves: [Move], next: PairId?, pins: Pins) -> Bool {
  @is_path(route, moves, next, pins) and every length: Int {
    @is_usable_route(route, length, pins)
      == @is_usable(next, route.left_free, route.right_free, length - moves.size, pins)
  }
}

spec fn PairSlots.step(self, route: Route, id: PairId) -> Move {
  if @get(id)?.slot == route.left_free {
    Move { id, from: route.left_free, to: route.right_free }
  } else {
    Move { id, from: route.right_free, to: route.left_free }
  }
}

proof fn PairSlots.walks_on(self, route: Route, moves: [Move], next: PairId, pins: Pins) {
  require @is_route(route), @has_walked(route, moves, next, pins)
  claim moves.size < @pairs.size and @is_on(route, next)
  claim if @can_change(next, route.left_free, route.right_free, pins) {
    @has_walked(
      route,
      moves + [@step(route, next)],
      @after(next, route.left_free, route.right_free),
      pins,
    )
  } else {
    every length: Int { not @is_usable_route(route, length, pins) }
  }

  @path_leaves_a_pair(route, moves, next, pins)
}

// A chain never comes back to a pair, so it can't have more pairs than the table.
proof fn PairSlots.path_leaves_a_pair(self, route: Route, moves: [Move], next: PairId, pins: Pins) {
  require @is_route(route), @is_path(route, moves, next, pins)
  claim moves.size < @pairs.size and not is_moved(moves, next)

  prove every i in 0..moves.size { moves[i].id != next } by {
    // The pair before it is the last of the path, and so can't be before an earlier one too.
    @before_undoes_after(route, moves[moves.size - 1].id, next)
    if i > 0 { @before_undoes_after(route, moves[i - 1].id, moves[i].id) }
  }

  longer = moves + [Move { id: next, from: 0, to: 0 }]
  prove every move in longer { @pairs.has(move.id) }
  pigeonhole(longer, move => move.id, @pairs.keys())
}

// Any chain that the public claims speak of is one that the search compares.
proof fn PairSlots.swaps_are_chains(
  self,
  left: Left,
  right: Right,
  a: Int,
  b: Int,
  length: Int,
  pins: Pins,
) {
  require @has_no_common_slot(left, right)
  require @is_left_free(left, a), @is_right_free(right, b)
  claim @can_swap(left, right, a, b, length, pins)
    == (@will_do(
      left,
      right,
      Chain { length, left_free: a, right_free: b, starts_at_left: false },
      pins,
    )
      or @will_do(
        left,
        right,
        Chain { length, left_free: a, right_free: b, starts_at_left: true },
        pins,
      ))
}

proof fn PairSlots.search_is_complete(
  self,
  left: Left,
  right: Right,
  best: Outcome,
  limit: Int,
  pins: Pins,
) {
  require @has_no_common_slot(left, right)
  require @is_sound(left, right, best, limit, pins),
    @misses_nothing(left, right, best, [], limit, pins)
  claim if best is :usable(chain) {
    @is_best_chain(left, right, chain, pins) and @has_chain_with(left, right, chain.length, pins)
  }

  claim every length: Int {
    if best is not :too_long and @has_chain_with(left, right, length, pins) {
      best is :usable(chain) and chain.length <= length
    }
  } by {
    prove every a in 0..@slot_count {
      every b in 0..@slot_count {
        if @is_left_free(left, a)
            and @is_right_free(right, b)
            and @can_swap(left, right, a, b, length, pins) {
          best is :too_long or (best is :usable(chain) and chain.length <= length)
        }
      }
    } by {
      if @is_left_free(left, a) and @is_right_free(right, b) {
        @swaps_are_chains(left, right, a, b, length, pins)
      }
    }
  }
}

proof fn PairSlots.best_chain_is_best_room(
  self,
  left: Left,
  right: Right,
  chain: Chain,
  moves: List<Move>,
) {
  require @is_best_chain(left, right, chain, :respected),
    @has_walked(@route(left, right, chain), moves, none, :respected)
  claim moves.size == chain.length
  claim @is_best_room(left, right, @route(left, right, chain).slot, moves)

  route = @route(left, right, chain)
  @chain_makes_room(left, right, route)
  prove @will_do(left, right, Chain { ..chain, length: moves.size }, :respected)
  prove moves.size == chain.length
  prove @is_chain_for(left, right, route.slot, moves)
  prove @swapped_slots(left, route.slot, moves) == (chain.left_free, chain.right_free)
  prove every a in 0..@slot_count {
    every b in 0..@slot_count {
      if @is_left_free(left, a) and @is_right_free(right, b) {
        not @can_swap(left, right, a, b, moves.size - 1, :respected)
          and if (a, b) < (chain.left_free, chain.right_free) {
            not @can_swap(left, right, a, b, moves.size, :respected)
          }
      }
    }
  } by {
    if @is_left_free(left, a) and @is_right_free(right, b) {
      @swaps_are_chains(left, right, a, b, moves.size - 1, :respected)
      @swaps_are_chains(left, right, a, b, moves.size, :respected)
    }
  }

  prove if chain.starts_at_left {
    not @will_do(left, right, Chain { ..chain, starts_at_left: false }, :respected)
  }

  prove @wins_ties(left, right, route.slot, moves)
}
