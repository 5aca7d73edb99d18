// Shows that no chain is usable, without following each one.
//
// A chain has to end at a key that's free in one of its two slots. In a crowded table with marks,
// there's often no such key, and then millions of chains may each go a long way to find a mark. But
// they all pass through the same few keys, so it's quicker to look at those.

part of pairslots

// Visiting keys may come to nothing, so it normally gets an eighth as many looks as the search has
// made. This number and the next only affect the time that a call takes, and never its answer.
const search_looks_per_visit_look = 8

// But a visit that's cut short shows nothing. So it may go to every key, once that would cost no
// more than about this many times what the search has.
const most_cost_to_finish = 8

// How many keys `is_hemmed_in` may visit, once a search has made this many looks, or none if it
// isn't worth trying. A look is at one key in one slot.
fn PairSlots.keys_worth_visiting(self, looks: Int, looks_per_key: Int) -> Int? {
  proved require looks_per_key > 0

  if @bans.is_nobody_away() { return none }  // Then every chain has an end.
  paid_for = looks / looks_per_key

  // It can come to any key that has a pair, and it starts from two keys that may have none.
  all = @lefts.key_count() + @rights.key_count() + 2
  if all / most_cost_to_finish <= paid_for { return all }
  share = paid_for / search_looks_per_visit_look
  if share > 0 { share } else { none }
}

// Whether no chain could end, even with nothing pinned. It visits each key that can be reached by
// any mix of the free slots, and gives up with false rather than visit more than `most_keys`.
fn PairSlots.is_hemmed_in(
  self,
  left: Left,
  right: Right,
  left_slots: [Int],
  right_slots: [Int],
  most_keys: Int,
) -> Bool {
  proved require @lists_free_slots(left, right, left_slots, right_slots)
  claim every length: Int, pins: Pins {
    if result { not @has_chain_with(left, right, length, pins) }
  }

  var tips = Set<Tip<Left, Right>>(), done = 0
  tips.add(:left(left))
  tips.add(:right(right))
  while done < tips.size {
    invariant every at in 0..done { @leads_into(tips.key_at(at), left_slots, right_slots, tips) }
    decreases max(most_keys - done, 0)

    tip = tips.key_at(done)
    slots = if tip is :left(_) { right_slots } else { left_slots }
    if done >= most_keys or not @visit(tip, slots, edit tips) { return false }
    done += 1
  }

  proof @no_chain_gets_out(left, right, left_slots, right_slots, tips)
  true
}

// Adds a key's partners in these slots, or returns false if it's free in one of them.
fn PairSlots.visit(
  self,
  tip: Tip<Left, Right>,
  slots: [Int],
  edit tips: Set<Tip<Left, Right>>,
) -> Bool {
  claim has_grown(tips, old tips)
  claim if result {
    every slot in slots { @stays_within(tip, slot, tips) }
  }

  for slot in slots {
    invariant has_grown(tips, old tips)

    if @next_tip(tip, slot, :ignored) is some(next) {
      tips.add(next)
    } else if not @is_away(tip, slot) {
      return false
    }
  }

  true
}
