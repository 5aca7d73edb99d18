// Why no chain is usable if it can never leave a set of keys, and can't end at any of them.

part of pairslots

// Whether a chain that brings a key into a slot is stopped by a mark, or goes on to one of `tips`.
spec fn PairSlots.stays_within(
  self,
  tip: Tip<Left, Right>,
  slot: Int,
  tips: Set<Tip<Left, Right>>,
) -> Bool {
  if @next_tip(tip, slot, :ignored) is some(next) { tips.has(next) } else { @is_away(tip, slot) }
}

spec fn PairSlots.leads_into(
  self,
  tip: Tip<Left, Right>,
  left_slots: [Int],
  right_slots: [Int],
  tips: Set<Tip<Left, Right>>,
) -> Bool {
  if tip is :left(_) {
    every slot in right_slots { @stays_within(tip, slot, tips) }
  } else {
    every slot in left_slots { @stays_within(tip, slot, tips) }
  }
}

spec fn has_grown<K: Key>(now: Set<K>, before: Set<K>) -> Bool {
  now.size >= before.size
    and (every at in 0..before.size { now.key_at(at) == before.key_at(at) })
    and every key in before { now.has(key) }
}

proof fn PairSlots.no_chain_gets_out(
  self,
  left: Left,
  right: Right,
  left_slots: [Int],
  right_slots: [Int],
  tips: Set<Tip<Left, Right>>,
) {
  require @lists_free_slots(left, right, left_slots, right_slots)
  require tips.has(:left(left)), tips.has(:right(right))
  require every tip in tips { @leads_into(tip, left_slots, right_slots, tips) }
  claim every length: Int, pins: Pins { not @has_chain_with(left, right, length, pins) } by {
    prove every a in left_slots {
      every b in right_slots { not @can_swap(left, right, a, b, length, pins) }
    } by {
      @chain_stays_within(:left(left), a, b, tips, length, pins)
      @chain_stays_within(:right(right), a, b, tips, length, pins)
    }
  }
}

proof fn PairSlots.chain_stays_within(
  self,
  tip: Tip<Left, Right>,
  a: Int,
  b: Int,
  tips: Set<Tip<Left, Right>>,
  length: Int,
  pins: Pins,
) {
  require a != b, tips.has(tip)
  require every other in tips {
    @stays_within(other, if other is :left(_) { b } else { a }, tips)
  }

  decreases max(length, 0)

  spec slot = if tip is :left(_) { b } else { a }
  claim @is_away(tip, slot) or not @is_usable(@id_at(tip, slot), a, b, length, pins)

  if length > 0 and @next_tip(tip, slot, :ignored) is some(next) {
    @chain_stays_within(next, a, b, tips, length - 1, pins)
  }
}
