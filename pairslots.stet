// Keeps pairs of a left key and a right key in slots, so that no key is in one slot twice.

pub module

import ./bans { Bans, is_lowest_first }
import ./free_slots { FreeSlots }
import ./seats { Seats }
import ./slot_set { SlotSet }

part banning, emptying, journeys, moving, reach, room, search, terms, trading
part proofs/chains, proofs/bundles, proofs/shortest, proofs/one_answer, proofs/hemmed_in
part proofs/journeys, proofs/emptying, proofs/reasons, proofs/putting_back, proofs/counting

// Names one pair, wherever it moves. A table never gives out an id twice, but nothing ties an id to
// its table, so use it only with the one that it came from.
pub type PairId { number: Int }

pub PairId is Equal

pub PairId is Shown {
  fn text(self) -> Text { "#{@number}" }
}

pub data Pair<Left, Right> { left: Left, right: Right, slot: Int, is_pinned: Bool = false }

// A pair that was already in the table, and has changed slots.
pub data Move { id: PairId, from: Int, to: Int }

// The moves happen all at once, so one pair's new slot may be another's old one.
pub data Added { id: PairId, slot: Int, moves: List<Move> }

// Why no slot could be found for a pair.
pub type NoRoom = left_is_full | right_is_full | chains_are_pinned | keys_are_away

pub NoRoom is Shown {
  fn text(self) -> Text {
    match self {
      :left_is_full => "the left key has no free slot"
      :right_is_full => "the right key has no free slot"
      :chains_are_pinned => "every chain that would make room has a pinned pair in it"
      :keys_are_away => "no chain can make room, because keys are away"
    }
  }
}

// Why a pair can't go in the slot that was asked for.
pub type Clash =
  | no_such_slot
  | slot_is_closed
  | left_is_busy(PairId)
  | left_is_away
  | right_is_busy(PairId)
  | right_is_away

pub Clash is Shown {
  fn text(self) -> Text {
    match self {
      :no_such_slot => "there is no such slot"
      :slot_is_closed => "that slot is closed"
      :left_is_busy(_) => "the left key already has a pair in that slot"
      :left_is_away => "the left key is away in that slot"
      :right_is_busy(_) => "the right key already has a pair in that slot"
      :right_is_away => "the right key is away in that slot"
    }
  }
}

// Why a slot couldn't be emptied or closed, or a key marked away in it, with the pair that couldn't
// leave it.
pub type NotEmptied = no_such_slot | pinned(PairId) | stuck(PairId, NoRoom)

pub NotEmptied is Shown {
  fn text(self) -> Text {
    match self {
      :no_such_slot => "there is no such slot"
      :pinned(_) => "a pair is pinned in that slot"
      :stuck(_, reason) => "a pair has nowhere else to go: {reason}"
    }
  }
}

// Why two slots couldn't be traded, with the pair that couldn't go to the other one.
pub type NotTraded =
  | no_such_slot
  | pinned(PairId)
  | slot_is_closed(PairId)
  | left_is_away(PairId)
  | right_is_away(PairId)

pub NotTraded is Shown {
  fn text(self) -> Text {
    match self {
      :no_such_slot => "there is no such slot"
      :pinned(_) => "a pair is pinned in one of those slots"
      :slot_is_closed(_) => "a pair would go to a closed slot"
      :left_is_away(_) => "a pair would go where its left key is away"
      :right_is_away(_) => "a pair would go where its right key is away"
    }
  }
}

// The pair has been removed.
pub data NoSuchPair {}

pub NoSuchPair is Shown {
  fn text(self) -> Text { "there is no such pair" }
}

pub data NoSuchSlot {}

pub NoSuchSlot is Shown {
  fn text(self) -> Text { "there is no such slot" }
}

// The slots are numbered from 0 to slot_count - 1. Left keys and right keys are separate, even if
// they're of one type and are equal.
pub type PairSlots<Left: Key + Copy + Owned, Right: Key + Copy + Owned> {
  pub readonly slot_count: Size,
  pairs: Map<PairId, Pair<Left, Right>>,
  lefts: Seats<Left, PairId>,
  rights: Seats<Right, PairId>,
  bans: Bans<Left, Right>,
  next_number: Int,
}
  // Each pair is found from both of its keys. A seat holds one id, so no two pairs can share one.
  claim every id: PairId {
    if @pairs.get(id) is some(pair) {
      0 <= pair.slot < @slot_count
        and id.number < @next_number
        and @lefts.get(pair.left, pair.slot) == id
        and @rights.get(pair.right, pair.slot) == id
    }
  }
  // Nothing else is found.
  claim every left: Left, slot: Int {
    if @lefts.get(left, slot) is some(id) {
      @pairs.get(id) is some(pair) and pair.left == left and pair.slot == slot
    }
  }
  claim every right: Right, slot: Int {
    if @rights.get(right, slot) is some(id) {
      @pairs.get(id) is some(pair) and pair.right == right and pair.slot == slot
    }
  }
  // No pair is in a closed slot, or where one of its keys is away.
  claim every id: PairId {
    if @pairs.get(id) is some(pair) {
      not @bans.is_closed(pair.slot)
        and not @bans.is_left_away(pair.left, pair.slot)
        and not @bans.is_right_away(pair.right, pair.slot)
    }
  }
  // No id is taken back, so none is given out twice.
  claim every pub method { @next_number >= old @next_number }
  // Only the calls that are there for it change a mark or a closed slot.
  claim every pub method except [
    close_slots,
    reopen_slots,
    mark_left_away,
    mark_right_away,
    lift_left_marks,
    lift_right_marks,
  ] { @has_identical_bans(old self) }

pub fn PairSlots.new(slot_count: Size) -> PairSlots<Left, Right> {
  claim result.slot_count == slot_count
  claim every id: PairId { result.get(id) is none }
  claim result.is_nobody_away() and every slot: Int { not result.is_closed(slot) }

  PairSlots {
    slot_count,
    pairs: Map(),
    lefts: Seats.new(),
    rights: Seats.new(),
    bans: Bans.new(),
    next_number: 0,
  }
}

// The number of pairs.
pub fn PairSlots.size(self) -> Size {
  claim result == @ids().size

  @pairs.size
}

// Returns none if the pair has been removed.
pub fn PairSlots.get(self, id: PairId) -> read Pair<Left, Right>? { @pairs.get(id) }

// The ids of all the pairs, oldest first.
pub fn PairSlots.ids(self) -> List<PairId> {
  claim every id: PairId { result.has(id) == (@get(id) is not none) }
  claim is_oldest_first(result)

  @pairs.keys().sorted_by(id => id.number)
}

// The ids of the pairs in one slot, oldest first.
pub fn PairSlots.ids_in(self, slot: Int) -> List<PairId> {
  claim every id: PairId {
    result.has(id) == (@get(id) is some(pair) and pair.slot == slot)
  }

  claim result.all_distinct(id => id)
  claim is_oldest_first(result)

  var ids = List<PairId>()
  for id, pair in @pairs {
    if pair.slot == slot { ids.push(id) }
  }

  ids.sort_by(id => id.number)
  ids
}

// The pair that a left key has in a slot.
pub fn PairSlots.id_by_left(self, left: Left, slot: Int) -> PairId? { @lefts.get(left, slot) }

// The pair that a right key has in a slot.
pub fn PairSlots.id_by_right(self, right: Right, slot: Int) -> PairId? { @rights.get(right, slot) }

// The partner that a left key has in a slot.
pub fn PairSlots.right_of(self, left: Left, slot: Int) -> read Right? {
  from self
  claim never panics
  claim every id: PairId {
    if @get(id) is some(pair) and pair.left == left and pair.slot == slot { result == pair.right }
  }

  claim if result is some(right) {
    @id_by_right(right, slot) is some(id) and @get(id)?.left == left
  }

  @pairs[try @id_by_left(left, slot)].right
}

// The partner that a right key has in a slot.
pub fn PairSlots.left_of(self, right: Right, slot: Int) -> read Left? {
  from self
  claim never panics
  claim every id: PairId {
    if @get(id) is some(pair) and pair.right == right and pair.slot == slot { result == pair.left }
  }

  claim if result is some(left) {
    @id_by_left(left, slot) is some(id) and @get(id)?.right == right
  }

  @pairs[try @id_by_right(right, slot)].left
}

// Adds a pair in the lowest slot that's free for both keys. If there's none, it makes one by
// swapping two slots along the shortest chain that moves no pinned pair, and puts none where one of
// its keys is away.
pub fn PairSlots.add(edit self, take left: Left, take right: Right) -> Added fails NoRoom {
  claim terminates
  claim never panics except [ids_have_run_out]
  claim if fails { identical(self, old self) }
  claim if succeeds {
    (old self).get(result.id) is none
      and (old self).is_new(result.id)
      and @get(result.id) == Pair { left: old left, right: old right, slot: result.slot }
      and @has_made(old self, result.moves, newcomer: result.id)
  }

  claim if succeeds {
    (old self).is_best_room(old left, old right, result.slot, result.moves)
  }

  claim if fails reason { (old self).has_no_room(old left, old right, reason) }

  // It refuses only if no chain is usable, and otherwise no usable chain is shorter than its own.
  claim if succeeds { (old self).has_chain(old left, old right, result.moves.size) }
  claim every length: Int {
    if (old self).has_chain(old left, old right, length) {
      succeeds and result.moves.size <= length
    }
  }

  // With nothing pinned and nobody away, only a full key is refused.
  claim if (old self).has_no_pins() and (old self).is_nobody_away() {
    succeeds == ((old self).left_has_room(old left) and (old self).right_has_room(old right))
  }

  Room { slot, moves } = @find_room(left, right)
  @apply(moves)
  Added { id: @insert(Pair { left, right, slot }), slot, moves }
}

// Adds a pair in the slot that the caller chooses, and moves nothing.
pub fn PairSlots.add_at(edit self, take left: Left, take right: Right, slot: Int) -> PairId
    fails Clash {
  claim succeeds == (old self).is_free_for_both(old left, old right, slot)
  claim if fails { identical(self, old self) }
  claim if fails clash { (old self).has_clash(old left, old right, slot, clash) }
  claim @slot_count == old @slot_count
  claim if succeeds {
    (old self).get(result) is none
      and (old self).is_new(result)
      and @get(result) == Pair { left: old left, right: old right, slot }
      and every id: PairId { id == result or @get(id) == (old self).get(id) }
  }

  if not 0 <= slot < @slot_count { fail :no_such_slot }
  if @bans.is_closed(slot) { fail :slot_is_closed }
  if @id_by_left(left, slot) is some(id) { fail :left_is_busy(id) }
  if @bans.is_left_away(left, slot) { fail :left_is_away }
  if @id_by_right(right, slot) is some(id) { fail :right_is_busy(id) }
  if @bans.is_right_away(right, slot) { fail :right_is_away }
  @insert(Pair { left, right, slot })
}

// Removes a pair and returns it, or returns none if it had already been removed. Nothing moves.
pub fn PairSlots.remove(edit self, id: PairId) -> Pair<Left, Right>? {
  claim result == (old self).get(id) and @get(id) is none
  claim every other: PairId { other == id or @get(other) == (old self).get(other) }
  claim @slot_count == old @slot_count

  pair = try @pairs.swap_remove(id)
  @lefts.clear(pair.left, pair.slot)
  @rights.clear(pair.right, pair.slot)
  pair
}

// Keeps a pair in its slot until it's unpinned or removed.
pub fn PairSlots.pin(edit self, id: PairId) fails NoSuchPair {
  claim fails == ((old self).get(id) is none)
  claim if succeeds { @is_repinned(old self, id, true) } else { identical(self, old self) }

  edit pair = @pairs.get(id) else fail NoSuchPair {}
  pair.is_pinned = true
}

pub fn PairSlots.unpin(edit self, id: PairId) fails NoSuchPair {
  claim fails == ((old self).get(id) is none)
  claim if succeeds { @is_repinned(old self, id, false) } else { identical(self, old self) }

  edit pair = @pairs.get(id) else fail NoSuchPair {}
  pair.is_pinned = false
}

// Moves all the pairs out of a slot, oldest first, by finding room for each as `add` would. It
// returns one move for each pair that ends up in another slot. It doesn't close the slot.
pub fn PairSlots.empty_slot(edit self, slot: Int) -> List<Move> fails NotEmptied {
  claim terminates
  claim never panics
  claim @has_made(old self, if succeeds { result } else { [] }, newcomer: none)
  claim every id: PairId { @has_given(id) == (old self).has_given(id) }
  claim if succeeds {
    every id: PairId { @get(id)?.slot != slot }
  }

  // Each pair leaves by its own best chain, oldest first. Only one that has none is stuck.
  claim if succeeds { @has_moved_out_each(old self, (old self).ids_in(slot)) }
  claim if fails reason {
    (old self).cannot_empty(slot, (old self).ids_in(slot), reason)
  }

  claim if succeeds { 0 <= slot < @slot_count }

  // With nothing pinned and nobody away, only a slot that some key can't do without is refused.
  claim if (old self).has_no_pins() and (old self).is_nobody_away() and 0 <= slot < @slot_count {
    succeeds == every id: PairId {
      if (old self).get(id)?.slot == slot { (old self).has_room(id) }
    }
  }

  @empty(slot)
}

// Sends every pair in each of two slots to the other, all at once, and returns their moves, oldest
// pair first. Marks and closed slots stay as they are. If one of the pairs is pinned, or can't be
// in the other slot, none of them moves.
pub fn PairSlots.trade_slots(edit self, a: Int, b: Int) -> List<Move> fails NotTraded {
  claim terminates
  claim never panics
  claim succeeds == (old self).can_trade(a, b)
  claim if fails reason { identical(self, old self) and @cannot_trade(a, b, reason) }
  claim if succeeds {
    @has_traded(old self, a, b) and @has_made(old self, result, newcomer: none)
  }

  claim if succeeds { moves_oldest_first(result) }

  if not @has_slots([a, b]) { fail :no_such_slot }
  moves = @moves_to_trade(a, b)
  if moves.first_where(move => @pairs[move.id].is_pinned) is some(move) { fail :pinned(move.id) }
  for move in moves {
    if @ban_against(move) is some(reason) { fail reason }
  }

  @apply(moves)
  moves
}

// Keeps every pair out of these slots until they're reopened. The pairs that are in them are all
// taken out, and put back oldest first where `add` would put them. It returns one move for each
// pair that ends up in another slot.
pub fn PairSlots.close_slots(edit self, slots: [Int]) -> List<Move> fails NotEmptied {
  claim terminates
  claim never panics
  claim if succeeds { @has_banned(old self, :everyone, slots, result) }
  claim if fails reason {
    @is_unchanged(old self)
      and (old self).cannot_ban(
        :everyone,
        slots,
        (old self).ids_in_the_way(:everyone, slots),
        reason,
      )
  }

  // With nothing pinned and nobody away, it's only refused if some key's pairs couldn't all fit.
  claim if (old self).has_no_pins() and (old self).is_nobody_away() and @are_slots(slots) {
    succeeds == (old self).fits_in((old self).open_without(slots).size)
  }

  spec start = self
  moves = @ban(:everyone, slots) catch reason {
    proof start.a_refusal_means_too_many(slots, start.ids_in_the_way(:everyone, slots), reason)
    fail reason
  }

  proof @closing_means_they_fit(start, slots, moves)
  moves
}

// Nothing moves, and a key that's away in one of these slots stays away.
pub fn PairSlots.reopen_slots(edit self, slots: [Int]) fails NoSuchSlot {
  claim succeeds == @are_slots(slots) and @has_moved(old self, [], newcomer: none)
  claim if succeeds {
    @has_set(old self, :everyone, slots, false)
  } else {
    identical(self, old self)
  }

  @lift(:everyone, slots)
}

// Lowest first.
pub fn PairSlots.closed_slots(self) -> List<Int> {
  claim is_lowest_first(result) and every slot: Int { result.has(slot) == @is_closed(slot) }

  @bans.slots(:everyone)
}

// Keeps a left key out of these slots until the marks are lifted, whether or not it has any pairs.
// Those that it has there are moved, and reported, as `close_slots` does it.
pub fn PairSlots.mark_left_away(edit self, left: Left, slots: [Int]) -> List<Move>
    fails NotEmptied {
  claim terminates
  claim never panics
  claim if succeeds { @has_banned(old self, :left(left), slots, result) }
  claim if fails reason {
    @is_unchanged(old self)
      and (old self).cannot_ban(
        :left(left),
        slots,
        (old self).ids_in_the_way(:left(left), slots),
        reason,
      )
  }

  @ban(:left(left), slots)
}

pub fn PairSlots.mark_right_away(edit self, right: Right, slots: [Int]) -> List<Move>
    fails NotEmptied {
  claim terminates
  claim never panics
  claim if succeeds { @has_banned(old self, :right(right), slots, result) }
  claim if fails reason {
    @is_unchanged(old self)
      and (old self).cannot_ban(
        :right(right),
        slots,
        (old self).ids_in_the_way(:right(right), slots),
        reason,
      )
  }

  @ban(:right(right), slots)
}

// Nothing moves, and a slot that's closed stays closed.
pub fn PairSlots.lift_left_marks(edit self, left: Left, slots: [Int]) fails NoSuchSlot {
  claim succeeds == @are_slots(slots) and @has_moved(old self, [], newcomer: none)
  claim if succeeds {
    @has_set(old self, :left(left), slots, false)
  } else {
    identical(self, old self)
  }

  @lift(:left(left), slots)
}

pub fn PairSlots.lift_right_marks(edit self, right: Right, slots: [Int]) fails NoSuchSlot {
  claim succeeds == @are_slots(slots) and @has_moved(old self, [], newcomer: none)
  claim if succeeds {
    @has_set(old self, :right(right), slots, false)
  } else {
    identical(self, old self)
  }

  @lift(:right(right), slots)
}

// The slots where a left key is away, lowest first.
pub fn PairSlots.left_marks(self, left: Left) -> List<Int> {
  claim is_lowest_first(result)
    and every slot: Int { result.has(slot) == @is_left_away(left, slot) }

  @bans.slots(:left(left))
}

// The slots where a right key is away, lowest first.
pub fn PairSlots.right_marks(self, right: Right) -> List<Int> {
  claim is_lowest_first(result)
    and every slot: Int { result.has(slot) == @is_right_away(right, slot) }

  @bans.slots(:right(right))
}
