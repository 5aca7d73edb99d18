// Why the journeys that `empty_slot` keeps say exactly how the table has changed.

part of pairslots

spec fn Journeys.has_recorded(self, earlier: Journeys, round: [Move]) -> Bool {
  (every move in round {
    @moves.get(move.id) == Move { ..move, from: earlier.moves.get(move.id)?.from else move.from }
  })
    and every id: PairId {
      is_moved(round, id) or @moves.get(id) == earlier.moves.get(id)
    }
}

spec fn Journeys.nets_to(self, net: [Move]) -> Bool {
  moves_each_once(net)
    and (every move in net { @moves.get(move.id) == move and move.from != move.to })
    and every id: PairId {
      if @moves.get(id) is some(move) and move.from != move.to { is_moved(net, id) }
    }
}

spec fn PairSlots.has_traveled(self, start: PairSlots<Left, Right>, journeys: Journeys) -> Bool {
  @slot_count == start.slot_count and every id: PairId {
    if journeys.moves.get(id) is some(move) {
      start.get(id) is some(pair)
        and not pair.is_pinned
        and pair.slot == move.from
        and @get(id) == Pair { ..pair, slot: move.to }
    } else {
      @get(id) == start.get(id)
    }
  }
}

proof fn PairSlots.travels_on(
  self,
  start: PairSlots<Left, Right>,
  before: PairSlots<Left, Right>,
  earlier: Journeys,
  round: [Move],
  journeys: Journeys,
) {
  require before.has_traveled(start, earlier)
  require @has_made(before, round, newcomer: none), journeys.has_recorded(earlier, round)
  claim @has_traveled(start, journeys)
}

proof fn PairSlots.net_moves_are_made(
  self,
  start: PairSlots<Left, Right>,
  journeys: Journeys,
  net: [Move],
) {
  require @has_traveled(start, journeys), journeys.nets_to(net)
  claim @has_made(start, net, newcomer: none)
}

proof fn PairSlots.one_more_moves_out(
  self,
  start: PairSlots<Left, Right>,
  before: PairSlots<Left, Right>,
  ids: [PairId],
  at: Int,
  moves: List<Move>,
) {
  require 0 <= at < ids.size
  require before.has_moved_out_each(start, ids[..at]), @has_moved_out(before, ids[at], moves)
  claim @has_moved_out_each(start, ids[..at + 1])
}

proof fn PairSlots.gets_stuck(
  self,
  start: PairSlots<Left, Right>,
  earlier: [PairId],
  id: PairId,
  reason: NoRoom,
) {
  require @has_moved_out_each(start, earlier)
  require @get(id) is some(pair) and @has_no_room(pair.left, pair.right, reason)
  claim start.is_stuck_after(earlier, id, reason)
}
