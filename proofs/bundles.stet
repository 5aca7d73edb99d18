// Why following chains in bundles misses no usable one, and comes to an end.

part of pairslots

// Whether these lists are in order, and have only slots that are free for one key alone.
spec fn PairSlots.are_free_slots(
  self,
  left: Left,
  right: Right,
  left_slots: [Int],
  right_slots: [Int],
) -> Bool {
  left_slots.size > 0
    and left_slots.is_sorted()
    and right_slots.size > 0
    and right_slots.is_sorted()
    and (every slot in left_slots { @is_left_only(left, right, slot) })
    and every slot in right_slots { @is_right_only(left, right, slot) }
}

// Whether they also leave none out.
spec fn PairSlots.lists_free_slots(
  self,
  left: Left,
  right: Right,
  left_slots: [Int],
  right_slots: [Int],
) -> Bool {
  @are_free_slots(left, right, left_slots, right_slots)
    and (every slot in 0..@slot_count { not @is_left_free(left, slot) or left_slots.has(slot) })
    and every slot in 0..@slot_count { not @is_right_free(right, slot) or right_slots.has(slot) }
}

// Whether a chain has as many pairs as it says that can change slots, and then comes to `next`.
spec fn PairSlots.has_reached(
  self,
  left: Left,
  right: Right,
  chain: Chain,
  next: PairId?,
  pins: Pins,
) -> Bool {
  opaque

  route = @route(left, right, chain)
  @is_route_for(left, right, route) and any moves: List<Move> {
    moves.size == chain.length and @has_walked(route, moves, next, pins)
  }
}

spec fn PairSlots.is_bundle(
  self,
  left: Left,
  right: Right,
  bundle: Bundle<Left, Right>,
  pins: Pins,
) -> Bool {
  opaque

  bundle.is_in_order()
    and bundle.length <= @pairs.size
    and (every other in bundle.other_slots.value { not @is_away(bundle.tip, other) })
    and every slot in bundle.slots.value {
      every other in bundle.other_slots.value {
        @has_come_to(left, right, bundle.chain(slot, other), bundle.tip, slot, pins)
      }
    }
}

// A chain stays in its bundle when it brings a key to where it's away, but it's then of no use.
spec fn PairSlots.has_come_to(
  self,
  left: Left,
  right: Right,
  chain: Chain,
  tip: Tip<Left, Right>,
  slot: Int,
  pins: Pins,
) -> Bool {
  if @is_away(tip, slot) {
    @is_stopped(left, right, chain, pins)
  } else {
    @has_reached(left, right, chain, @id_at(tip, slot), pins)
  }
}

spec fn PairSlots.is_stopped(self, left: Left, right: Right, chain: Chain, pins: Pins) -> Bool {
  route = @route(left, right, chain)
  every length: Int {
    not (@is_route_for(left, right, route) and @is_usable_route(route, length, pins))
  }
}

// Whether these bundles hold every chain, and haven't been followed yet.
spec fn PairSlots.are_starts(
  self,
  left: Left,
  right: Right,
  bundles: [Bundle<Left, Right>],
  pins: Pins,
) -> Bool {
  bundles.size > 0
    and @are_bundles(left, right, bundles, 0, pins)
    and @misses_nothing(left, right, :blocked, bundles, 0, pins)
}

spec fn Bundle.is_in_order(self) -> Bool {
  @slots.size > 0 and @slots.is_sorted() and @other_slots.size > 0 and @other_slots.is_sorted()
}

spec fn PairSlots.are_bundles(
  self,
  left: Left,
  right: Right,
  bundles: [Bundle<Left, Right>],
  limit: Int,
  pins: Pins,
) -> Bool {
  every bundle in bundles {
    @is_bundle(left, right, bundle, pins) and bundle.length <= limit
  }
}

// A chain's two slots, in the order in which a bundle has them.
spec fn Bundle.slots_of(self, chain: Chain) -> (Int, Int) {
  if @tip is :right(_) {
    (chain.left_free, chain.right_free)
  } else {
    (chain.right_free, chain.left_free)
  }
}

spec fn Bundle.holds(self, chain: Chain) -> Bool {
  (slot, other) = @slots_of(chain)
  @starts_at_left == chain.starts_at_left and @slots.has(slot) and @other_slots.has(other)
}

spec fn is_waiting<Left: Owned, Right: Owned>(
  waiting: [Bundle<Left, Right>],
  chain: Chain,
) -> Bool {
  any bundle in waiting { bundle.holds(chain) }
}

// A usable chain is within the limit, and one can only be too long if the table has that many
// pairs.
spec fn PairSlots.is_sound(
  self,
  left: Left,
  right: Right,
  best: Outcome,
  limit: Int,
  pins: Pins,
) -> Bool {
  match best {
    :usable(chain) => @will_do(left, right, chain, pins) and chain.length <= limit
    :too_long => limit <= @pairs.size
    :blocked => true
  }
}

spec fn Outcome.is_beaten_by(self, chain: Chain) -> Bool {
  if self is :usable(rival) { chain < rival }
}

// Whether this outcome would be wrong if the chain turned out to be usable.
spec fn Outcome.rules_out(self, chain: Chain, limit: Int) -> Bool {
  @is_beaten_by(chain) and if self is :too_long { chain.length <= limit }
}

// Whether every chain that would change the outcome is still to be looked at.
spec fn PairSlots.misses_nothing(
  self,
  left: Left,
  right: Right,
  best: Outcome,
  waiting: [Bundle<Left, Right>],
  limit: Int,
  pins: Pins,
) -> Bool {
  every chain: Chain {
    if @will_do(left, right, chain, pins) and best.rules_out(chain, limit) {
      is_waiting(waiting, chain)
    }
  }
}

spec fn PairSlots.ends_first(self, bundle: Bundle<Left, Right>, chain: Chain) -> Bool {
  (slot, _) = bundle.slots_of(chain)
  bundle.other_slots.size > 0
    and chain == bundle.chain(slot, bundle.other_slots[0])
    and bundle.slots.has(slot)
    and @is_end(bundle.tip, slot)
    and every other in bundle.slots.value { other >= slot or not @is_end(bundle.tip, other) }
}

spec fn PairSlots.has_no_better_end(self, bundle: Bundle<Left, Right>, best: Outcome) -> Bool {
  bundle.other_slots.size > 0 and every slot in bundle.slots.value {
    not @is_end(bundle.tip, slot)
      or not best.is_beaten_by(bundle.chain(slot, bundle.other_slots[0]))
  }
}

// Whether these are some of a bundle's slots, in order, and all lead to `tip`.
spec fn PairSlots.is_group(
  self,
  bundle: Bundle<Left, Right>,
  tip: Tip<Left, Right>,
  slots: [Int],
  pins: Pins,
) -> Bool {
  slots.size > 0 and slots.is_sorted() and every slot in slots {
    bundle.slots.has(slot) and @next_tip(bundle.tip, slot, pins) == tip
  }
}

spec fn PairSlots.is_part(
  self,
  bundle: Bundle<Left, Right>,
  next: Bundle<Left, Right>,
  pins: Pins,
) -> Bool {
  next.starts_at_left == bundle.starts_at_left
    and next.length == bundle.length + 1
    and next.slots.value == bundle.other_slots.value
    and @is_group(bundle, next.tip, next.other_slots.value, pins)
}

spec fn PairSlots.is_split(
  self,
  bundle: Bundle<Left, Right>,
  parts: [Bundle<Left, Right>],
  pins: Pins,
) -> Bool {
  (every next in parts { @is_part(bundle, next, pins) }) and every slot in bundle.slots.value {
    @next_tip(bundle.tip, slot, pins) is none or any next in parts { next.other_slots.has(slot) }
  }
}

proof fn PairSlots.chains_start(self, left: Left, right: Right) {
  claim every chain: Chain, pins: Pins {
    if chain.length == 0 and @is_route_for(left, right, @route(left, right, chain)) {
      @has_reached(left, right, chain, @route(left, right, chain).first, pins)
    }
  }
}

// All that the search needs to know of a chain that has come so far.
proof fn PairSlots.chain_goes_on(
  self,
  left: Left,
  right: Right,
  chain: Chain,
  next: PairId?,
  length: Int,
  pins: Pins,
) {
  require @has_reached(left, right, chain, next, pins)
  claim chain.length >= 0
  claim @will_do(left, right, Chain { ..chain, length }, pins)
    == @is_usable(next, chain.left_free, chain.right_free, length - chain.length, pins)
  claim chain.left_free != chain.right_free
  claim if next is some(id) {
    chain.length < @pairs.size
      and if @can_change(id, chain.left_free, chain.right_free, pins) {
        @has_reached(
          left,
          right,
          Chain { ..chain, length: chain.length + 1 },
          @after(id, chain.left_free, chain.right_free),
          pins,
        )
      }
  }

  claim if next is some(id) and not @can_change(id, chain.left_free, chain.right_free, pins) {
    @is_stopped(left, right, chain, pins)
  }

  route = @route(left, right, chain)
  if next is some(id) {
    prove every moves: List<Move> {
      if moves.size == chain.length and @has_walked(route, moves, id, pins) {
        chain.length < @pairs.size
          and if @can_change(id, chain.left_free, chain.right_free, pins) {
            @has_reached(
              left,
              right,
              Chain { ..chain, length: chain.length + 1 },
              @after(id, chain.left_free, chain.right_free),
              pins,
            )
          }
      }
    } by {
      @walks_on(route, moves, id, pins)
    }
  }
}

// A usable chain in a bundle either ends at its tip, or goes on to another key.
proof fn PairSlots.ends_or_goes_on(
  self,
  left: Left,
  right: Right,
  bundle: Bundle<Left, Right>,
  chain: Chain,
  pins: Pins,
) {
  require @is_bundle(left, right, bundle, pins),
    bundle.holds(chain),
    @will_do(left, right, chain, pins)
  claim bundle.is_in_order()
  claim if @is_end(bundle.tip, bundle.slots_of(chain).0) {
    bundle.chain(bundle.slots_of(chain).0, bundle.other_slots[0]) <= chain
  } else {
    chain.length > bundle.length
      and @next_tip(bundle.tip, bundle.slots_of(chain).0, pins) is not none
  }

  claim bundle.slots[0] <= bundle.slots_of(chain).0
    and bundle.other_slots[0] <= bundle.slots_of(chain).1

  (slot, other) = bundle.slots_of(chain)
  prove @has_come_to(left, right, bundle.chain(slot, other), bundle.tip, slot, pins)
  prove not @is_away(bundle.tip, slot)
  @chain_goes_on(
    left,
    right,
    bundle.chain(slot, other),
    @id_at(bundle.tip, slot),
    chain.length,
    pins,
  )
}

proof fn PairSlots.an_end_beats_its_bundle(
  self,
  left: Left,
  right: Right,
  bundle: Bundle<Left, Right>,
  ending: Chain,
  pins: Pins,
) {
  require @is_bundle(left, right, bundle, pins), @ends_first(bundle, ending)
  claim @will_do(left, right, ending, pins)
  claim every chain: Chain {
    if bundle.holds(chain) and @will_do(left, right, chain, pins) { ending <= chain }
  } by {
    @ends_or_goes_on(left, right, bundle, chain, pins)
  }

  @chain_goes_on(left, right, ending, none, ending.length, pins)
}

proof fn PairSlots.parts_are_bundles(
  self,
  left: Left,
  right: Right,
  bundle: Bundle<Left, Right>,
  parts: [Bundle<Left, Right>],
  pins: Pins,
) {
  require @is_bundle(left, right, bundle, pins), @is_split(bundle, parts, pins)
  claim every next in parts { @is_bundle(left, right, next, pins) } by {
    @part_is_a_bundle(left, right, bundle, next, pins)
  }
}

proof fn PairSlots.part_is_a_bundle(
  self,
  left: Left,
  right: Right,
  bundle: Bundle<Left, Right>,
  next: Bundle<Left, Right>,
  pins: Pins,
) {
  require @is_bundle(left, right, bundle, pins), @is_part(bundle, next, pins)
  claim @is_bundle(left, right, next, pins)

  prove every other in next.slots.value {
    every slot in next.other_slots.value {
      @has_come_to(left, right, next.chain(other, slot), next.tip, other, pins)
        and next.length <= @pairs.size
    }
  } by {
    @chain_goes_on(left, right, bundle.chain(slot, other), @id_at(bundle.tip, slot), 0, pins)
  }
}

proof fn PairSlots.parts_miss_nothing(
  self,
  left: Left,
  right: Right,
  bundle: Bundle<Left, Right>,
  best: Outcome,
  parts: [Bundle<Left, Right>],
  limit: Int,
  pins: Pins,
) {
  require @is_bundle(left, right, bundle, pins),
    @has_no_better_end(bundle, best),
    @is_split(bundle, parts, pins)
  claim every chain: Chain {
    if bundle.holds(chain) and @will_do(left, right, chain, pins) and best.rules_out(chain, limit) {
      is_waiting(parts, chain)
    }
  } by {
    @ends_or_goes_on(left, right, bundle, chain, pins)
  }
}

proof fn PairSlots.nothing_is_given_up(
  self,
  left: Left,
  right: Right,
  bundle: Bundle<Left, Right>,
  best: Outcome,
  limit: Int,
  pins: Pins,
) {
  require @is_bundle(left, right, bundle, pins),
    bundle.is_in_order(),
    @has_no_better_end(bundle, best),
    not best.leaves_hope(bundle, limit)
  claim if best is :blocked { limit <= @pairs.size }
  claim every chain: Chain {
    if bundle.holds(chain) and @will_do(left, right, chain, pins) {
      if best is :usable(rival) { rival <= chain } else { chain.length > limit }
    }
  } by {
    @ends_or_goes_on(left, right, bundle, chain, pins)
  }
}

// More than the bundles that can come of one with this many pairs to go, since no list has more
// than 2^56 items.
spec fn most_work(pairs_to_go: Int) -> Int {
  decreases max(pairs_to_go, 0)
  claim result >= 1

  if pairs_to_go <= 0 { 1 } else { 1 + (1 << 56) * most_work(pairs_to_go - 1) }
}

spec fn work_left<Left: Owned, Right: Owned>(waiting: [Bundle<Left, Right>], limit: Int) -> Int {
  waiting.sum(bundle => most_work(limit - bundle.length))
}

proof fn less_work_is_left<Left: Owned, Right: Owned>(
  before: [Bundle<Left, Right>],
  rest: [Bundle<Left, Right>],
  parts: [Bundle<Left, Right>],
  limit: Int,
) {
  require before.size > 0, identical(rest, before[..before.size - 1]), parts.size <= 1 << 56
  require every next in parts {
    next.length == before[before.size - 1].length + 1 and next.length <= limit
  }

  claim 0 <= work_left(rest + parts, limit) < work_left(before, limit)
}
