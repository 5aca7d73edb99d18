// A plain list of pairs, which works out each answer from the rules in NOTES.md. It knows nothing
// of walks or indexes: a chain is whatever a flood fill reaches. It mustn't share code with the
// package, or one slip would change both.
import pairslots { Clash, Move, NoRoom, NotEmptied, NotTraded, PairId }
import ../helpers { Whom }

pub data Row { id: PairId, left: Int, right: Int, slot: Int, is_pinned: Bool = false }

pub fn Row.is_covered_by(self, whom: Whom) -> Bool {
  match whom {
    :left(left) => @left == left
    :right(right) => @right == right
    :everyone => true
  }
}

pub data Model { slot_count: Int, rows: List<Row> = [], bans: Set<(Whom, Int)> = Set() }

pub fn Model.slots(self) -> List<Int> { List.filled_by(@slot_count, slot => slot) }

pub fn Model.banned_slots(self, whom: Whom) -> List<Int> {
  @slots().filter(slot => @bans.has((whom, slot)))
}

pub fn Model.left_row(self, left: Int, slot: Int) -> Row? {
  try @rows.first_where(row => row.left == left and row.slot == slot)
}

pub fn Model.right_row(self, right: Int, slot: Int) -> Row? {
  try @rows.first_where(row => row.right == right and row.slot == slot)
}

fn Model.is_left_free(self, left: Int, slot: Int) -> Bool {
  @left_row(left, slot) is none
    and not @bans.has((:everyone, slot))
    and not @bans.has((:left(left), slot))
}

fn Model.is_right_free(self, right: Int, slot: Int) -> Bool {
  @right_row(right, slot) is none
    and not @bans.has((:everyone, slot))
    and not @bans.has((:right(right), slot))
}

pub fn Model.is_free_for_both(self, left: Int, right: Int, slot: Int) -> Bool {
  0 <= slot < @slot_count and @is_left_free(left, slot) and @is_right_free(right, slot)
}

// Whether a row is in a closed slot, or where one of its keys is away.
pub fn Model.breaks_a_ban(self) -> Bool {
  @bans.any(((whom, slot)) => @rows.any(row => row.slot == slot and row.is_covered_by(whom)))
}

pub fn Model.full_side(self, left: Int, right: Int) -> NoRoom? {
  if not @slots().any(slot => @is_left_free(left, slot)) { return :left_is_full }
  if not @slots().any(slot => @is_right_free(right, slot)) { return :right_is_full }
  none
}

// The rows in slots a and b that are joined to `start`.
fn Model.flood(self, start: Row, a: Int, b: Int) -> List<Row> {
  var reached: List<Row> = [start]
  loop {
    next = @rows.first_where(row => {
      (row.slot == a or row.slot == b)
        and not reached.has(row)
        and reached.any(other => other.left == row.left or other.right == row.right)
    }) else return reached

    reached.push(next)
  }
}

// Tries every swap that starts at one of the two keys, and sees which free a slot for both.
pub fn Model.fewest_moves(self, left: Int, right: Int) -> Int? {
  slots = @slots()
  if slots.any(slot => @is_free_for_both(left, right, slot)) { return 0 }
  var sizes = List<Int>()
  for start in @rows.filter(row => row.left == left or row.right == right) {
    for other in slots.filter(slot => slot != start.slot) {
      chain = @flood(start, start.slot, other)
      if chain.any(row => row.is_pinned) { continue }
      var swapped = self
      swapped.make(swapping(chain, start.slot, other))
      if swapped.breaks_a_ban() { continue }
      if slots.any(slot => swapped.is_free_for_both(left, right, slot)) { sizes.push(chain.size) }
    }
  }

  sizes.min()
}

// A slot that two keys can have once these moves are made.
pub data Plan { slot: Int, moves: List<Move> }

// The shortest usable chains, in the order in which they win a tie.
fn Model.shortest_chains(self, left: Int, right: Int) -> List<Plan> {
  var plans = List<Plan>()
  for left_free in 0..@slot_count {
    for right_free in 0..@slot_count {
      if not @is_left_free(left, left_free) or not @is_right_free(right, right_free) { continue }
      for in_the_way in [@right_row(right, left_free), @left_row(left, right_free)] {
        start = in_the_way else continue  // The key is away there, so that slot can't be freed.
        chain = @flood(start, left_free, right_free)
        if chain.any(row => row.is_pinned) { continue }
        moves = swapping(chain, left_free, right_free)
        var swapped = self
        swapped.make(moves)
        if not swapped.breaks_a_ban() { plans.push(Plan { slot: start.slot, moves }) }
      }
    }
  }

  fewest = plans.map(plan => plan.moves.size).min()
  plans.filter(plan => plan.moves.size == fewest)
}

fn swapping(chain: [Row], a: Int, b: Int) -> List<Move> {
  chain.map(row => Move { id: row.id, from: row.slot, to: a + b - row.slot })
}

// Every best way to find room for two keys. The first is the one to take.
pub fn Model.plans(self, left: Int, right: Int) -> List<Plan> {
  for slot in 0..@slot_count {
    if @is_free_for_both(left, right, slot) { return [Plan { slot, moves: [] }] }
  }

  @shortest_chains(left, right)
}

pub fn Model.refusal(self, left: Int, right: Int) -> NoRoom {
  if @full_side(left, right) is some(reason) { return reason }
  unpinned = Model { ..self, rows: @rows.map(row => Row { ..row, is_pinned: false }) }
  if unpinned.fewest_moves(left, right) is none { :keys_are_away } else { :chains_are_pinned }
}

pub fn Model.clash(self, left: Int, right: Int, slot: Int) -> Clash? {
  if not 0 <= slot < @slot_count { return :no_such_slot }
  if @bans.has((:everyone, slot)) { return :slot_is_closed }
  if @left_row(left, slot) is some(row) { return :left_is_busy(row.id) }
  if @bans.has((:left(left), slot)) { return :left_is_away }
  if @right_row(right, slot) is some(row) { return :right_is_busy(row.id) }
  if @bans.has((:right(right), slot)) { return :right_is_away }
  none
}

// The moves that take each pair out of a slot, in turn. The rows are oldest first.
pub fn Model.rounds_to_empty(self, slot: Int) -> List<List<Move>> fails NotEmptied {
  if not 0 <= slot < @slot_count { fail :no_such_slot }
  leaving = @rows.filter(row => row.slot == slot)
  if leaving.first_where(row => row.is_pinned) is some(row) { fail :pinned(row.id) }

  var model = self, rounds = List<List<Move>>()
  for row in leaving {
    plans = model.plans(row.left, row.right)
    plan = plans.first() else fail :stuck(row.id, model.refusal(row.left, row.right))
    round = plan.moves + [Move { id: row.id, from: slot, to: plan.slot }]
    model.make(round)
    rounds.push(round)
  }

  rounds
}

// Makes the bans on a copy, takes out the rows in their way, and puts those back in turn. The rows
// stay oldest first.
pub fn Model.with_ban(self, whom: Whom, slots: [Int]) -> Model fails NotEmptied {
  if slots.any(slot => not @slots().has(slot)) { fail :no_such_slot }
  leaving = @rows.filter(row => row.is_covered_by(whom) and slots.has(row.slot))
  if leaving.first_where(row => row.is_pinned) is some(row) { fail :pinned(row.id) }

  var model = self
  for slot in slots { model.bans.add((whom, slot)) }
  model.rows.retain(row => not leaving.has(row))
  for row in leaving {
    plans = model.plans(row.left, row.right)
    plan = plans.first() else fail :stuck(row.id, model.refusal(row.left, row.right))
    model.make(plan.moves)
    model.rows.push(Row { ..row, slot: plan.slot })
  }

  model.rows.sort_by(row => @rows.find_where(was => was.id == row.id) else panic("it's new"))
  model
}

// Trades the slots on a copy, and then looks for a rule that this has broken.
pub fn Model.with_trade(self, a: Int, b: Int) -> Model fails NotTraded {
  if not @slots().has(a) or not @slots().has(b) { fail :no_such_slot }
  var model = self
  for edit row in model.rows {
    if row.slot == a or row.slot == b { row.slot = a + b - row.slot }
  }

  for row in model.rows {
    if row.is_pinned and not @rows.has(row) { fail :pinned(row.id) }
  }

  for row in model.rows {
    if @bans.has((:everyone, row.slot)) { fail :slot_is_closed(row.id) }
    if @bans.has((:left(row.left), row.slot)) { fail :left_is_away(row.id) }
    if @bans.has((:right(row.right), row.slot)) { fail :right_is_away(row.id) }
  }

  model
}

pub fn Model.moves_since(self, before: Model) -> List<Move> {
  moves = List.filled_by(@rows.size, at => {
    Move { id: @rows[at].id, from: before.rows[at].slot, to: @rows[at].slot }
  })

  moves.filter(move => move.from != move.to)
}

pub fn Model.make(edit self, moves: [Move]) {
  expect Set.of(moves.map(move => move.id)).size == moves.size
  for move in moves {
    edit row = @rows.first_where(row => row.id == move.id) else panic("an unknown pair moved")
    expect row.slot == move.from and move.to != move.from and not row.is_pinned
    row.slot = move.to
  }
}
