// Finds the best chain, without following one for each combination of free slots.
//
// Two keys with a thousand free slots each have two million chains. But where a chain goes next
// depends on only one of its two slots, so chains are followed together, in a bundle, for as long
// as they meet the same keys.

part of pairslots

// A chain that could make room for two keys. Of two usable ones, the lesser is swapped.
data Chain { length: Int, left_free: Int, right_free: Int, starts_at_left: Bool }

Chain is Ordered

// What a search finds. If no chain is usable, it says with what view of the pins that holds, since
// a search that respects them may learn that there'd be none even if they were ignored.
type Finding = best(Chain) | no_chain(Pins)

// The best that has come of the chains that were followed.
type Outcome = usable(Chain) | too_long | blocked

// Pins are only ignored to find out whether they're the reason for a refusal.
pub type Pins = respected | ignored

// A key of either side.
type Tip<Left, Right> = left(Left) | right(Right)

// Chains that have come to `tip` through the same keys, by `length` pairs that no pin holds.
// There's one for each of `slots` with each of `other_slots`. Its next pair is the one that the tip
// has in the slot from `slots`, so the two lists change places at every step.
type Bundle<Left: Owned, Right: Owned> {
  starts_at_left: Bool,
  length: Int,
  tip: Tip<Left, Right>,
  slots: Frozen<List<Int>>,
  other_slots: Frozen<List<Int>>,
}

// Looks for the best usable chain among these free slots, none of which the keys have in common.
fn PairSlots.search(
  self,
  left: Left,
  right: Right,
  left_slots: [Int],
  right_slots: [Int],
  pins: Pins,
) -> Finding {
  proved require @has_no_common_slot(left, right)
    and @lists_free_slots(left, right, left_slots, right_slots)
  claim if result is :best(chain) {
    @is_best_chain(left, right, chain, pins) and @has_chain_with(left, right, chain.length, pins)
  }

  claim every length: Int {
    if @has_chain_with(left, right, length, pins) {
      result is :best(chain) and chain.length <= length
    }
  }

  claim if result is :no_chain(:ignored) { not @has_unpinned_chain(left, right) }

  starts = @first_bundles(left, right, left_slots, right_slots)

  // The limit doubles, so that no chain is followed much further than the shortest one goes.
  var limit = 1, looks = 0
  loop {
    decreases max(@pairs.size + 1 - limit, 0)

    best = @best_chain(proof_only(left), proof_only(right), starts, limit, pins, edit looks)
    proof @search_is_complete(left, right, best, limit, pins)
    match best {
      :usable(chain) => return :best(chain)
      :blocked => return :no_chain(pins)
      :too_long => limit *= 2
    }

    // Before following the chains twice as far, it may be quicker to show that none of them ends.
    if @keys_worth_visiting(looks, left_slots.size + right_slots.size) is some(most_keys)
        and @is_hemmed_in(left, right, left_slots, right_slots, most_keys) {
      return :no_chain(:ignored)
    }
  }
}

// Bundles that hold every chain between them. The left key's lowest free slot often has the best
// chain, so it has bundles of its own, which go on top.
fn PairSlots.first_bundles(
  self,
  left: Left,
  right: Right,
  left_slots: [Int],
  right_slots: [Int],
) -> List<Bundle<Left, Right>> {
  proved require @lists_free_slots(left, right, left_slots, right_slots)
  claim every pins: Pins { @are_starts(left, right, result, pins) }

  rights = Frozen.of(copy right_slots)
  higher = Frozen.of(copy left_slots[1..])
  on_top = @bundles_from_both(left, right, Frozen.of(copy left_slots[..1]), rights)
  if higher.is_empty() { return on_top }
  @bundles_from_both(left, right, higher, rights) + on_top
}

fn PairSlots.bundles_from_both(
  self,
  left: Left,
  right: Right,
  lefts: Frozen<List<Int>>,
  rights: Frozen<List<Int>>,
) -> List<Bundle<Left, Right>> {
  proved require @are_free_slots(left, right, lefts.value, rights.value)
  claim result.size > 0 and every pins: Pins { @are_bundles(left, right, result, 0, pins) }
  claim every chain: Chain {
    if lefts.has(chain.left_free) and rights.has(chain.right_free) { is_waiting(result, chain) }
  }

  proof @chains_start(left, right)
  [
    Bundle { starts_at_left: true, length: 0, tip: :left(left), slots: rights, other_slots: lefts },
    Bundle {
      starts_at_left: false,
      length: 0,
      tip: :right(right),
      slots: lefts,
      other_slots: rights,
    },
  ]
}

// Follows the chains for at most `limit` pairs. It goes depth first, so that few bundles wait.
// `looks` counts the seats that it tries.
fn PairSlots.best_chain(
  self,
  left: ProofOnly<Left>,
  right: ProofOnly<Right>,
  starts: [Bundle<Left, Right>],
  limit: Int,
  pins: Pins,
  edit looks: Int,
) -> Outcome {
  proved require limit >= 1 and @are_starts(left, right, starts, pins)
  claim @is_sound(left, right, result, limit, pins)
    and @misses_nothing(left, right, result, [], limit, pins)

  var best = Outcome.blocked, waiting = copy starts
  while not waiting.is_empty() {
    decreases work_left(waiting, limit)

    looks = looks.saturating_add(waiting[waiting.size - 1].slots.size)
    @advance(left, right, edit best, edit waiting, limit, pins)
  }

  best
}

// Finishes with the bundle that's on top, or replaces it with those that are a pair further on.
fn PairSlots.advance(
  self,
  left: ProofOnly<Left>,
  right: ProofOnly<Right>,
  edit best: Outcome,
  edit waiting: List<Bundle<Left, Right>>,
  limit: Int,
  pins: Pins,
) {
  proved require waiting.size > 0 and @are_bundles(left, right, waiting, limit, pins)
  proved require @is_sound(left, right, best, limit, pins)
  proved require @misses_nothing(left, right, best, waiting, limit, pins)
  claim @is_sound(left, right, best, limit, pins)
    and @are_bundles(left, right, waiting, limit, pins)
  claim @misses_nothing(left, right, best, waiting, limit, pins)
  claim 0 <= work_left(waiting, limit) < work_left(old waiting, limit)

  bundle = waiting.remove(waiting.size - 1)
  spec rest = waiting
  if @first_to_end(bundle, best) is some(chain) {
    proof @an_end_beats_its_bundle(left, right, bundle, chain, pins)
    best = :usable(chain)
  } else if best.leaves_hope(bundle, limit) {
    @follow(bundle, edit waiting, pins)
    spec parts = waiting[rest.size..]
    proof @parts_are_bundles(left, right, bundle, parts, pins)
    proof @parts_miss_nothing(left, right, bundle, best, parts, limit, pins)
    proof less_work_is_left(old waiting, rest, parts, limit)
  } else {
    proof @nothing_is_given_up(left, right, bundle, best, limit, pins)
    if best is :blocked { best = :too_long }
  }
}

// The first chain that ends at a bundle's tip, if it's better than `best`.
fn PairSlots.first_to_end(self, bundle: Bundle<Left, Right>, best: Outcome) -> Chain? {
  proved require bundle.slots.is_sorted() and bundle.other_slots.size > 0
  claim if result is some(chain) {
    @ends_first(bundle, chain) and best.is_beaten_by(chain)
  } else {
    @has_no_better_end(bundle, best)
  }

  for at, slot in bundle.slots.value {
    invariant every earlier in bundle.slots[..at] { not @is_end(bundle.tip, earlier) }

    chain = bundle.chain(slot, bundle.other_slots[0])
    if best is :usable(rival) and rival <= chain { break }
    if @is_end(bundle.tip, slot) { return chain }
  }

  none
}

// Whether a bundle is worth following for another pair.
fn Outcome.leaves_hope<Left: Owned, Right: Owned>(
  self,
  bundle: Bundle<Left, Right>,
  limit: Int,
) -> Bool {
  proved require bundle.slots.size > 0 and bundle.other_slots.size > 0

  :usable(rival) = self else return bundle.length < limit
  first = bundle.chain(bundle.slots[0], bundle.other_slots[0])
  bundle.length < rival.length and Chain { ..first, length: bundle.length + 1 } < rival
}

// Takes a bundle one pair further. It splits by the key that comes next, and loses the chains that
// end, or meet a pin or a mark.
fn PairSlots.follow(
  self,
  bundle: Bundle<Left, Right>,
  edit waiting: List<Bundle<Left, Right>>,
  pins: Pins,
) {
  proved require bundle.slots.is_sorted() and bundle.length < Int.max_value()
  claim waiting.size >= old waiting.size and identical(waiting[..old waiting.size], old waiting)
  claim @is_split(bundle, waiting[old waiting.size..], pins)

  // In a long search, most bundles have nothing to split.
  if bundle.slots.value is [slot] {
    if @next_tip(bundle.tip, slot, pins) is some(tip) {
      waiting.push(bundle.next(tip, bundle.slots))
    }

    return
  }

  waiting.append(@split(bundle, pins))
}

// The lowest slots come last, since they win ties, and so may save following the others.
fn PairSlots.split(self, bundle: Bundle<Left, Right>, pins: Pins) -> List<Bundle<Left, Right>> {
  proved require bundle.slots.is_sorted() and bundle.length < Int.max_value()
  claim @is_split(bundle, result, pins)

  var groups = Map<Tip<Left, Right>, List<Int>>()
  for at, slot in bundle.slots.value {
    invariant every tip: Tip<Left, Right> {
      if groups.get(tip) is some(slots) {
        @is_group(bundle, tip, slots, pins)
          and every done in slots { at > 0 and done <= bundle.slots[at - 1] }
      }
    }

    invariant every done in bundle.slots[..at] {
      if @next_tip(bundle.tip, done, pins) is some(tip) {
        groups.get(tip) is some(slots) and slots.has(done)
      }
    }

    if @next_tip(bundle.tip, slot, pins) is some(tip) { groups.get_or_insert(tip, []).push(slot) }
  }

  // With `map` here, a release that proves this for a user's keys fails on that function's claims.
  var parts = List<Bundle<Left, Right>>()
  for tip, slots in groups {
    invariant every next in parts { @is_part(bundle, next, pins) }
    invariant every slot in bundle.slots.value {
      if @next_tip(bundle.tip, slot, pins) is some(key) {
        _rest.has(key) or any next in parts { next.other_slots.has(slot) }
      }
    }

    parts.push(bundle.next(tip, Frozen.of(slots)))
  }

  parts.reverse()
  parts
}

// What becomes of the chains that reach `tip` by these slots.
fn Bundle.next(
  self,
  take tip: Tip<Left, Right>,
  take slots: Frozen<List<Int>>,
) -> Bundle<Left, Right> {
  proved require @length < Int.max_value()

  Bundle { ..self, length: @length + 1, tip, slots: @other_slots, other_slots: slots }
}

// A chain leaves a right key by the left key's free slot, and a left key by the right key's.
fn Bundle.chain(self, slot: Int, other_slot: Int) -> Chain {
  (left_free, right_free) = if @tip is :right(_) { (slot, other_slot) } else { (other_slot, slot) }
  Chain { length: @length, left_free, right_free, starts_at_left: @starts_at_left }
}

fn PairSlots.id_at(self, tip: Tip<Left, Right>, slot: Int) -> PairId? {
  match tip {
    :left(left) => @id_by_left(left, slot)
    :right(right) => @id_by_right(right, slot)
  }
}

// Whether a chain that brings a key into a slot needs to go no further.
fn PairSlots.is_end(self, tip: Tip<Left, Right>, slot: Int) -> Bool {
  @id_at(tip, slot) is none and not @is_away(tip, slot)
}

fn PairSlots.is_away(self, tip: Tip<Left, Right>, slot: Int) -> Bool {
  match tip {
    :left(left) => @bans.is_left_away(left, slot)
    :right(right) => @bans.is_right_away(right, slot)
  }
}

// A key's partner in a slot, unless a pin holds their pair there.
fn PairSlots.next_tip(self, tip: Tip<Left, Right>, slot: Int, pins: Pins) -> Tip<Left, Right>? {
  pair = @pairs[try @id_at(tip, slot)]
  if pair.is_pinned and pins is :respected { return none }
  if tip is :left(_) { :right(pair.right) } else { :left(pair.left) }
}
