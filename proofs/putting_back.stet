// Why marking and closing put each pair back by the rules, or else leave the table as it was.

part of pairslots

// Whether these pairs are out of the table, and every other is as it was.
spec fn PairSlots.lacks_only(self, start: PairSlots<Left, Right>, ids: [PairId]) -> Bool {
  @slot_count == start.slot_count and @next_number == start.next_number and every id: PairId {
    if ids.has(id) { @get(id) is none } else { @get(id) == start.get(id) }
  }
}

spec fn PairSlots.has_pairs(self, ids: [PairId], pairs: [Pair<Left, Right>]) -> Bool {
  pairs.size == ids.size and every i in 0..ids.size { @get(ids[i]) == pairs[i] }
}

spec fn PairSlots.has_lifted_out(
  self,
  start: PairSlots<Left, Right>,
  ids: [PairId],
  taken: [Pair<Left, Right>],
) -> Bool {
  @lacks_only(start, ids) and start.has_pairs(ids, taken) and @has_identical_bans(start)
}

// Whether the last move brings back a pair that was out, and the others are all else that's
// changed.
spec fn PairSlots.has_returned(
  self,
  before: PairSlots<Left, Right>,
  id: PairId,
  pair: Pair<Left, Right>,
  moves: [Move],
) -> Bool {
  own = moves.last() else return false
  own.id == id
    and own.from == pair.slot
    and @get(id) == Pair { ..pair, slot: own.to }
    and moves_each_once(moves)
    and @has_made(before, moves[..moves.size - 1], newcomer: id)
}

proof fn PairSlots.travels_back(
  self,
  start: PairSlots<Left, Right>,
  before: PairSlots<Left, Right>,
  earlier: Journeys,
  out: [PairId],
  round: [Move],
  journeys: Journeys,
) {
  require out.size > 0, is_oldest_first(out), before.has_traveled(start, earlier, out)
  require start.get(out[0]) is some(pair)
    and not pair.is_pinned
    and @has_returned(before, out[0], pair, round)
  require journeys.has_recorded(earlier, round)
  claim @has_traveled(start, journeys, out[1..])
}

proof fn PairSlots.one_more_is_put_back(
  self,
  start: PairSlots<Left, Right>,
  before: PairSlots<Left, Right>,
  who: Who<Left, Right>,
  slots: [Int],
  ids: [PairId],
  at: Int,
  chain: List<Move>,
) {
  require chain.size <= 1 << 48  // An `any` only covers the lists that code could hold.
  require 0 <= at < ids.size, before.has_put_back_each(start, who, slots, ids[..at])
  require start.get(ids[at]) is some(pair) and @has_put_back(before, ids[at], pair, chain)
  claim @has_put_back_each(start, who, slots, ids[..at + 1])
}

proof fn PairSlots.cannot_go_back(
  self,
  start: PairSlots<Left, Right>,
  who: Who<Left, Right>,
  slots: [Int],
  earlier: [PairId],
  id: PairId,
  reason: NoRoom,
) {
  require @has_put_back_each(start, who, slots, earlier)
  require start.get(id) is some(pair) and @has_no_room(pair.left, pair.right, reason)
  claim start.has_no_way_back(who, slots, earlier, id, reason)
}
