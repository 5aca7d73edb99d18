// Adds up several rounds of moves, in which a pair may move more than once.

part of pairslots

// Where each pair that has moved started, and where it is now.
type Journeys { moves: Map<PairId, Move> }
  claim every id: PairId {
    if @moves.get(id) is some(move) { move.id == id }
  }

fn Journeys.new() -> Journeys { Journeys { moves: Map() } }

fn Journeys.record(edit self, round: [Move]) {
  proved require moves_each_once(round)
  claim @has_recorded(old self, round)

  for at, move in round {
    invariant @has_recorded(old self, round[..at])

    @moves.get_or_insert(move.id, move).to = move.to
  }
}

// One move for each pair that isn't where it started.
fn Journeys.net_moves(self) -> List<Move> {
  claim @nets_to(result)

  var net = List<Move>()
  for _, move in @moves {
    invariant every done in net {
      @moves.get(done.id) == done and done.from != done.to and not _rest.has(done.id)
    }

    // No journey is left out.
    invariant every id: PairId {
      if @moves.get(id) is some(other) and other.from != other.to {
        _rest.has(id) or is_moved(net, id)
      }
    }

    if move.from != move.to { net.push(move) }
  }

  net
}
