// Adds up several rounds of moves, in which a pair may move more than once, so that emptying and
// banning can report them as one round, or undo them.

part of pairslots

// Where each pair that has moved started, and where it is now.
type Journeys { moves: Map<PairId, Move> }
  claim every id: PairId {
    if @moves.get(id) is some(move) { move.id == id }
  }

fn Journeys.new() -> Journeys { Journeys { moves: Map() } }

fn Journeys.record(edit self, round: [Move]) {
  proved require moves_each_once(round)
  claim @has_recorded(old self, round)

  for at, move in round {
    invariant @has_recorded(old self, round[..at])

    @moves.get_or_insert(move.id, move).to = move.to
  }
}

// One move for each pair that isn't where it started.
fn Journeys.net_moves(self) -> List<Move> {
  claim @nets_to(result)

  var net = List<Move>()
  for _, move in @moves {
    invariant every done in net {
      @moves.get(done.id) == done and done.from != done.to and not _rest.has(done.id)
    }

    // No journey is left out.
    invariant every id: PairId {
      if @moves.get(id) is some(other) and other.from != other.to {
        _rest.has(id) or is_moved(net, id)
      }
    }

    if move.from != move.to { net.push(move) }
  }

  net
}

// Takes every pair back to where its journey started. Those that are `out` of the table stay out.
fn PairSlots.undo(
  edit self,
  journeys: Journeys,
  start: ProofOnly<PairSlots<Left, Right>>,
  out: ProofOnly<[PairId]>,
) {
  proved require @has_traveled(start, journeys, out) and @has_equivalent_bans(start)
  claim @slot_count == old @slot_count and @next_number == old @next_number
  claim @has_identical_bans(old self)
  claim every id: PairId {
    if (old self).get(id) is none { @get(id) is none } else { @get(id) == start.get(id) }
  }

  moves = journeys.net_moves()
  proof @net_moves_are_made(start, journeys, moves, out)
  back = moves.map(move => Move { id: move.id, from: move.to, to: move.from })
  prove every i in 0..moves.size {
    back[i].id == moves[i].id and back[i].to == moves[i].from and back[i].from == moves[i].to
  }

  prove every id: PairId { is_moved(back, id) == is_moved(moves, id) }
  @apply(back)
}
