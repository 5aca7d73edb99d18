// Finds a slot for two keys, and the moves that would free it. Nothing here changes the table.
//
// Say that slot A is free only for the left key, and slot B only for the right one. The right key's
// pair in A could move to B, if its other key's pair in B moved to A, and so on. Those pairs are a
// chain. It only ever enters a left key by slot A, so it can't reach the one that has A free, and
// once it's swapped, A is free for both. The same goes for B and a chain from the left key.

part of pairslots

type Side = left | right

// A slot that's free for two keys once these moves have been made.
type Room { slot: Int, moves: List<Move> }

// A chain starts with the pair `first`, which is in the slot `wanted` at the key on `side`, and
// would move to that key's free slot `spare`.
type Route { first: PairId, side: Side, wanted: Int, spare: Int }

type Walk = usable(List<Move>) | pinned | too_long

fn PairSlots.find_room(self, left: Left, right: Right) -> Room fails NoRoom {
  if @lefts.first_free_with(left, @rights, right, @slot_count) is some(slot) {
    return Room { slot, moves: [] }
  }

  // Every slot is taken on one side or the other, so there are no more slots to list than pairs.
  left_free = @lefts.free_slots(left, @slot_count)
  right_free = @rights.free_slots(right, @slot_count)
  if left_free.is_empty() { fail :left_is_full }
  if right_free.is_empty() { fail :right_is_full }

  // The limit doubles, so that no chain is followed much further than the shortest one goes.
  var limit = 1
  loop {
    var best: Room? = none, has_longer = false
    for a in left_free {
      for b in right_free {
        for side in [Side.right, Side.left] {
          route = @route(left, right, side, a, b)
          match @walk(route, limit) {
            :usable(moves) => {
              if moves.size == 1 { return Room { slot: route.wanted, moves } }
              limit = moves.size - 1
              best = Room { slot: route.wanted, moves }
            }
            :too_long => has_longer = true
            :pinned => {}
          }
        }
      }
    }

    if best is some(room) { return room }
    if not has_longer { fail :chains_are_pinned }
    limit *= 2
  }
}

fn PairSlots.route(
  self,
  left: Left,
  right: Right,
  side: Side,
  left_free: Int,
  right_free: Int,
) -> Route {
  (first, wanted, spare) = match side {
    :left => (@id_by_left(left, right_free), right_free, left_free)
    :right => (@id_by_right(right, left_free), left_free, right_free)
  }

  Route { first: first else panic("no slot is free for both keys"), side, wanted, spare }
}

// Follows a chain for at most `limit` pairs.
fn PairSlots.walk(self, route: Route, limit: Int) -> Walk {
  var moves = List<Move>(), next: PairId? = route.first
  while next is some(id) {
    if moves.size == limit { return :too_long }
    pair = @pairs[id]
    if pair.is_pinned { return :pinned }
    move = route.move(id, moves.size)
    next = @id_beside(pair, route.exit(moves.size), move.to)
    moves.push(move)
  }

  :usable(moves)
}

// The pair that one of this pair's keys has in a slot.
fn PairSlots.id_beside(self, pair: Pair<Left, Right>, side: Side, slot: Int) -> PairId? {
  match side {
    :left => @id_by_left(pair.left, slot)
    :right => @id_by_right(pair.right, slot)
  }
}

// How the pair at this position in the chain would move.
fn Route.move(self, id: PairId, at: Int) -> Move {
  if at % 2 == 0 {
    Move { id, from: @wanted, to: @spare }
  } else {
    Move { id, from: @spare, to: @wanted }
  }
}

// The side by which the chain leaves the pair at this position.
fn Route.exit(self, at: Int) -> Side {
  if (at % 2 == 0) == (@side == :left) { :right } else { :left }
}
