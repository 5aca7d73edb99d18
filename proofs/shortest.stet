// Why the least usable chain is the one that the rules choose.

part of pairslots

spec fn PairSlots.is_usable_route(self, route: Route, length: Int) -> Bool {
  @is_usable(route.first, route.left_free, route.right_free, length)
}

// Whether a chain would make room for these keys, with no pin and no more pairs than it says.
spec fn PairSlots.will_do(self, left: Left, right: Right, chain: Chain) -> Bool {
  route = @route(left, right, chain)
  @is_route_for(left, right, route) and @is_usable_route(route, chain.length)
}

spec fn PairSlots.has_no_open_slot(self, left: Left, right: Right) -> Bool {
  every slot in 0..@slot_count { not @is_open(left, right, slot) }
}

spec fn PairSlots.is_best_chain(self, left: Left, right: Right, chain: Chain) -> Bool {
  @has_no_open_slot(left, right) and @will_do(left, right, chain) and every other: Chain {
    if @will_do(left, right, other) { chain <= other }
  }
}

// Whether these are the first moves along a route, which is then as usable as what's left of it.
spec fn PairSlots.has_walked(self, route: Route, moves: [Move], next: PairId?) -> Bool {
  @is_path(route, moves, next) and every length: Int {
    @is_usable_route(route, length)
      == @is_usable(next, route.left_free, route.right_free, length - moves.size)
  }
}

spec fn PairSlots.step(self, route: Route, id: PairId) -> Move {
  if @get(id)?.slot == route.left_free {
    Move { id, from: route.left_free, to: route.right_free }
  } else {
    Move { id, from: route.right_free, to: route.left_free }
  }
}

proof fn PairSlots.walks_on(self, route: Route, moves: [Move], next: PairId) {
  require @is_route(route), @has_walked(route, moves, next)
  claim moves.size < @pairs.size and @is_on(route, next)
  claim if @get(next)?.is_pinned == false {
    @has_walked(
      route,
      moves + [@step(route, next)],
      @after(next, route.left_free, route.right_free),
    )
  } else {
    every length: Int { not @is_usable_route(route, length) }
  }

  @path_leaves_a_pair(route, moves, next)
}

// A chain never comes back to a pair, so it can't have more pairs than the table.
proof fn PairSlots.path_leaves_a_pair(self, route: Route, moves: [Move], next: PairId) {
  require @is_route(route), @is_path(route, moves, next)
  claim moves.size < @pairs.size and not is_moved(moves, next)

  prove not is_moved(moves, next) and @get(next) is not none

  longer = moves + [Move { id: next, from: 0, to: 0 }]
  prove moves_each_once(longer)
  prove longer.all_distinct(move => move.id)
  prove every move in longer { @pairs.has(move.id) }
  prove every move in longer { @pairs.keys().has(move.id) }
  pigeonhole(longer, move => move.id, @pairs.keys())
}

// Any chain that the public claims speak of is one that the search compares.
proof fn PairSlots.swaps_are_chains(self, left: Left, right: Right, a: Int, b: Int, length: Int) {
  require @has_no_open_slot(left, right)
  require 0 <= a < @slot_count, @id_by_left(left, a) is none
  require 0 <= b < @slot_count, @id_by_right(right, b) is none
  claim @can_swap(left, right, a, b, length)
    == (@will_do(left, right, Chain { length, left_free: a, right_free: b, starts_at_left: false })
      or @will_do(left, right, Chain { length, left_free: a, right_free: b, starts_at_left: true }))
}

proof fn PairSlots.search_is_complete(self, left: Left, right: Right, best: Outcome, limit: Int) {
  require @has_no_open_slot(left, right)
  require @is_sound(left, right, best, limit), @misses_nothing(left, right, best, [], limit)
  claim if best is :usable(chain) {
    @is_best_chain(left, right, chain) and @has_chain(left, right, chain.length)
  }

  claim every length: Int {
    if best is not :too_long and @has_chain(left, right, length) {
      best is :usable(chain) and chain.length <= length
    }
  } by {
    prove every a in 0..@slot_count {
      every b in 0..@slot_count {
        if @id_by_left(left, a) is none
            and @id_by_right(right, b) is none
            and @can_swap(left, right, a, b, length) {
          best is :too_long or (best is :usable(chain) and chain.length <= length)
        }
      }
    } by {
      if @id_by_left(left, a) is none and @id_by_right(right, b) is none {
        @swaps_are_chains(left, right, a, b, length)
      }
    }
  }
}

proof fn PairSlots.best_chain_is_best_room(
  self,
  left: Left,
  right: Right,
  chain: Chain,
  moves: List<Move>,
) {
  require @is_best_chain(left, right, chain), @has_walked(@route(left, right, chain), moves, none)
  claim moves.size == chain.length
  claim @is_best_room(left, right, @route(left, right, chain).slot, moves)

  route = @route(left, right, chain)
  @chain_makes_room(left, right, route)
  prove @will_do(left, right, Chain { ..chain, length: moves.size })
  prove moves.size == chain.length
  prove @is_chain_for(left, right, route.slot, moves)
  prove @swapped_slots(left, route.slot, moves) == (chain.left_free, chain.right_free)
  prove every a in 0..@slot_count {
    every b in 0..@slot_count {
      if @id_by_left(left, a) is none and @id_by_right(right, b) is none {
        not @can_swap(left, right, a, b, moves.size - 1)
          and if (a, b) < (chain.left_free, chain.right_free) {
            not @can_swap(left, right, a, b, moves.size)
          }
      }
    }
  } by {
    if @id_by_left(left, a) is none and @id_by_right(right, b) is none {
      @swaps_are_chains(left, right, a, b, moves.size - 1)
      @swaps_are_chains(left, right, a, b, moves.size)
    }
  }

  prove if chain.starts_at_left {
    not @will_do(left, right, Chain { ..chain, starts_at_left: false })
  }

  prove @wins_ties(left, right, route.slot, moves)
}
