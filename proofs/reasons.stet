// Why a refusal is only put down to pins if there are some, and to marks if there are some.

part of pairslots

proof fn PairSlots.a_chain_ends_unless_keys_are_away(self, left: Left, right: Right) {
  require @has_no_common_slot(left, right), @left_has_room(left), @right_has_room(right)
  claim if @is_nobody_away() { @has_unpinned_chain(left, right) }

  prove every a in 0..@slot_count {
    every b in 0..@slot_count {
      if @is_nobody_away() and @is_left_free(left, a) and @is_right_free(right, b) {
        @can_swap(left, right, a, b, @pairs.size, :ignored)
      }
    }
  } by {
    if @is_nobody_away() and @is_left_free(left, a) and @is_right_free(right, b) {
      route = Route { slot: a, first: @id_by_right(right, a), left_free: a, right_free: b }
      @walk_ends(route, [], route.first)
    }
  }
}

proof fn PairSlots.walk_ends(self, route: Route, moves: [Move], next: PairId?) {
  require @is_nobody_away(), @is_route(route), @has_walked(route, moves, next, :ignored)
  require moves.size <= @pairs.size
  decreases @pairs.size - moves.size
  claim @is_usable_route(route, @pairs.size, :ignored)

  if next is some(id) {
    @walks_on(route, moves, id, :ignored)
    @walk_ends(route, moves + [@step(route, id)], @after(id, route.left_free, route.right_free))
  }
}

proof fn PairSlots.no_pins_are_as_good_as_ignored(self, left: Left, right: Right) {
  claim every length: Int {
    if @has_no_pins() and @has_chain_with(left, right, length, :ignored) {
      @has_chain(left, right, length)
    }
  } by {
    prove every a in 0..@slot_count {
      every b in 0..@slot_count {
        @can_swap(left, right, a, b, length, :ignored)
          == @can_swap(left, right, a, b, length, :respected)
      }
    } by {
      @chain_has_no_pins(@id_by_right(right, a), a, b, length)
      @chain_has_no_pins(@id_by_left(left, b), a, b, length)  // Either key may start the chain.
    }
  }
}

proof fn PairSlots.chain_has_no_pins(self, next: PairId?, a: Int, b: Int, length: Int) {
  require @has_no_pins()
  decreases max(length, 0)
  claim @is_usable(next, a, b, length, :ignored) == @is_usable(next, a, b, length, :respected)

  if next is some(id) and length > 0 { @chain_has_no_pins(@after(id, a, b), a, b, length - 1) }
}
