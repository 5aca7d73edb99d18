// Why the search misses no usable chain, and keeps the shortest.

part of pairslots

// Whether this outcome says that no chain that was tried is usable within `length` pairs.
spec fn Walk.rules_out(self, length: Int, limit: Int) -> Bool {
  match self {
    :usable(room) => length < room.moves.size
    :too_long => length <= limit
    :pinned => true
  }
}

spec fn PairSlots.is_usable_route(self, route: Route, length: Int) -> Bool {
  @is_usable(route.first, route.left_free, route.right_free, length)
}

// Whether neither chain of these two slots is better than `best`.
spec fn PairSlots.is_beaten(
  self,
  left: Left,
  right: Right,
  left_free: Int,
  right_free: Int,
  best: Walk,
  limit: Int,
) -> Bool {
  every length: Int {
    if best.rules_out(length, limit) { not @can_swap(left, right, left_free, right_free, length) }
  }
}

// A usable chain is within the limit, and one can only be too long if the table has more pairs.
spec fn PairSlots.is_plausible(self, walk: Walk, limit: Int) -> Bool {
  match walk {
    :usable(room) => 1 <= room.moves.size <= limit
    :too_long => limit < @pairs.size
    :pinned => true
  }
}

// A chain never comes back to a pair, so it can't have more pairs than the table.
proof fn PairSlots.path_leaves_a_pair(self, route: Route, moves: [Move], next: PairId) {
  require @is_route(route), @is_path(route, moves, next)
  claim moves.size < @pairs.size

  prove not is_moved(moves, next) and @get(next) is not none

  longer = moves + [Move { id: next, from: 0, to: 0 }]
  prove moves_each_once(longer)
  prove longer.all_distinct(move => move.id)
  prove every move in longer { @pairs.has(move.id) }
  prove every move in longer { @pairs.keys().has(move.id) }
  pigeonhole(longer, move => move.id, @pairs.keys())
}
