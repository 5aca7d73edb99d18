// Works out what a trade of two slots would move, and what would stop it. Nothing here changes the
// table.

part of pairslots

// Oldest pair first.
fn PairSlots.moves_to_trade(self, a: Int, b: Int) -> List<Move> {
  claim every move in result {
    @get(move.id)?.slot == move.from and move.to == traded(move.from, a, b) and move.to != move.from
  }

  claim every id: PairId {
    if @is_traded(id, a, b) { is_moved(result, id) }
  }

  claim moves_oldest_first(result)

  if a == b { return [] }
  var moves = List<Move>()
  for id, pair in @pairs {
    invariant moves.all_distinct(move => move.id)
    invariant every move in moves { not _rest.has(move.id) }

    if pair.slot == a { moves.push(Move { id, from: a, to: b }) }
    if pair.slot == b { moves.push(Move { id, from: b, to: a }) }
  }

  moves.sort_by_int(move => move.id.number)
  moves
}

// The first ban that keeps a pair out of the slot that it would go to.
fn PairSlots.ban_against(self, move: Move) -> NotTraded? {
  proved require @get(move.id) is not none

  pair = @pairs[move.id]
  if @bans.is_closed(move.to) { return :slot_is_closed(move.id) }
  if @bans.is_left_away(pair.left, move.to) { return :left_is_away(move.id) }
  if @bans.is_right_away(pair.right, move.to) { return :right_is_away(move.id) }
  none
}
