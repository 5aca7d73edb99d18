// Why the journeys that `empty` and `ban` keep say exactly how the table has changed.

part of pairslots

spec fn Journeys.has_recorded(self, earlier: Journeys, round: [Move]) -> Bool {
  (every move in round {
    @moves.get(move.id) == Move { ..move, from: earlier.moves.get(move.id)?.from else move.from }
  })
    and every id: PairId {
      is_moved(round, id) or @moves.get(id) == earlier.moves.get(id)
    }
}

spec fn Journeys.nets_to(self, net: [Move]) -> Bool {
  moves_each_once(net)
    and (every move in net { @moves.get(move.id) == move and move.from != move.to })
    and every id: PairId {
      if @moves.get(id) is some(move) and move.from != move.to { is_moved(net, id) }
    }
}

// Whether the journeys are all that has happened to the pairs, but that some are `out` of the
// table.
spec fn PairSlots.has_traveled(
  self,
  start: PairSlots<Left, Right>,
  journeys: Journeys,
  out: [PairId],
) -> Bool {
  @slot_count == start.slot_count and every id: PairId {
    if out.has(id) {
      @get(id) is none and journeys.moves.get(id) is none
    } else if journeys.moves.get(id) is some(move) {
      start.get(id) is some(pair)
        and not pair.is_pinned
        and pair.slot == move.from
        and @get(id) == Pair { ..pair, slot: move.to }
    } else {
      @get(id) == start.get(id)
    }
  }
}

// Whether these moves are all that has happened to the pairs that are still in the table.
spec fn PairSlots.has_moved_the_rest(self, start: PairSlots<Left, Right>, moves: [Move]) -> Bool {
  @slot_count == start.slot_count
    and start.may_move(moves)
    and (every move in moves {
      start.get(move.id) is some(pair) and @get(move.id) == Pair { ..pair, slot: move.to }
    })
    and every id: PairId {
      @get(id) is none or is_moved(moves, id) or @get(id) == start.get(id)
    }
}

proof fn PairSlots.travels_on(
  self,
  start: PairSlots<Left, Right>,
  before: PairSlots<Left, Right>,
  earlier: Journeys,
  round: [Move],
  journeys: Journeys,
) {
  require before.has_traveled(start, earlier, [])
  require @has_made(before, round, newcomer: none), journeys.has_recorded(earlier, round)
  claim @has_traveled(start, journeys, [])
}

proof fn PairSlots.net_moves_are_made(
  self,
  start: PairSlots<Left, Right>,
  journeys: Journeys,
  net: [Move],
  out: [PairId],
) {
  require @has_traveled(start, journeys, out), journeys.nets_to(net)
  claim @has_moved_the_rest(start, net)
  claim if out.size == 0 { @has_moved(start, net, newcomer: none) }
}
