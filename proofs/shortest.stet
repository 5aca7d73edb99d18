// Why the search misses no usable chain, and keeps the shortest.

part of pairslots

// Whether this outcome says that no chain that was tried is usable within `length` pairs.
spec fn Walk.rules_out(self, length: Int, limit: Int) -> Bool {
  match self {
    :usable(room) => length < room.moves.size
    :too_long => length <= limit
    :pinned => true
  }
}

spec fn PairSlots.is_usable_route(self, route: Route, length: Int) -> Bool {
  @is_usable(route.first, route.left_free, route.right_free, length)
}

// Whether neither chain of these two slots is better than `best`.
spec fn PairSlots.is_beaten(
  self,
  left: Left,
  right: Right,
  left_free: Int,
  right_free: Int,
  best: Walk,
  limit: Int,
) -> Bool {
  every length: Int {
    if best.rules_out(length, limit) { not @can_swap(left, right, left_free, right_free, length) }
  }
}

// A usable chain is within the limit, and one can only be too long if the table has more pairs.
spec fn PairSlots.is_plausible(self, walk: Walk, limit: Int) -> Bool {
  match walk {
    :usable(room) => 1 <= room.moves.size <= limit
    :too_long => limit < @pairs.size
    :pinned => true
  }
}

// A chain never comes back to a pair, so it can't have more pairs than the table.
proof fn PairSlots.path_leaves_a_pair(self, route: Route, moves: [Move], next: PairId) {
  require @is_route(route), @is_path(route, moves, next)
  claim moves.size < @pairs.size

  prove not is_moved(moves, next) and @get(next) is not none

  longer = moves + [Move { id: next, from: 0, to: 0 }]
  prove moves_each_once(longer)
  prove longer.all_distinct(move => move.id)
  prove every move in longer { @pairs.has(move.id) }
  prove every move in longer { @pairs.keys().has(move.id) }
  pigeonhole(longer, move => move.id, @pairs.keys())
}

// Whether these lists are in order, and leave out none of the keys' free slots.
spec fn PairSlots.lists_free_slots(
  self,
  left: Left,
  right: Right,
  left_slots: [Int],
  right_slots: [Int],
) -> Bool {
  left_slots.is_sorted()
    and right_slots.is_sorted()
    and (every slot in 0..@slot_count {
      @id_by_left(left, slot) is not none or left_slots.has(slot)
    })
    and every slot in 0..@slot_count {
      @id_by_right(right, slot) is not none or right_slots.has(slot)
    }
}

// Whether no two slots that come before these in the order of ties are better than `best`.
spec fn PairSlots.is_beaten_before(
  self,
  left: Left,
  right: Right,
  left_free: Int,
  right_free: Int,
  best: Walk,
  limit: Int,
) -> Bool {
  every a in 0..@slot_count {
    every b in 0..@slot_count {
      if @id_by_left(left, a) is none
          and @id_by_right(right, b) is none
          and (a < left_free or (a == left_free and b < right_free)) {
        @is_beaten(left, right, a, b, best, limit)
      }
    }
  }
}

// The search tries the slots in the order of ties.
proof fn PairSlots.earlier_slots_are_beaten(
  self,
  left: Left,
  right: Right,
  left_slots: [Int],
  right_slots: [Int],
  i: Int,
  j: Int,
  best: Walk,
  limit: Int,
) {
  require @lists_free_slots(left, right, left_slots, right_slots)
  require 0 <= i < left_slots.size, 0 <= j < right_slots.size
  require every a in left_slots[..i] {
    every b in right_slots { @is_beaten(left, right, a, b, best, limit) }
  }

  require every b in right_slots[..j] { @is_beaten(left, right, left_slots[i], b, best, limit) }
  claim @is_beaten_before(left, right, left_slots[i], right_slots[j], best, limit)
}

// A chain only replaces the best one if it's shorter than all that were tried before it.
proof fn PairSlots.first_found_wins_ties(
  self,
  left: Left,
  right: Right,
  route: Route,
  earlier: Walk,
  best: Walk,
  limit: Int,
) {
  require @is_route_for(left, right, route)
  require @is_beaten_before(left, right, route.left_free, route.right_free, earlier, limit)
  require route.slot == route.left_free or every length: Int {
    if earlier.rules_out(length, limit) {
      not @is_usable(
        @id_by_right(right, route.left_free),
        route.left_free,
        route.right_free,
        length,
      )
    }
  }

  claim if best is :usable(room)
      and @is_whole(route, room)
      and earlier.rules_out(room.moves.size, limit) {
    @wins_ties(left, right, room.slot, room.moves)
  }
}
