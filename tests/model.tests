// Runs the package beside a plain list of pairs, which works out each answer from the rules in
// NOTES.md. The model knows nothing of walks or indexes: a chain is whatever a flood fill reaches.
import pairslots { Clash, Move, NoRoom, NoSuchSlot, NotEmptied, NotTraded, Pair, PairId, PairSlots }
import random
import ./helpers { Whom, ban, lift }

data Row { id: PairId, left: Int, right: Int, slot: Int, is_pinned: Bool = false }

fn Row.is_covered_by(self, whom: Whom) -> Bool {
  match whom {
    :left(left) => @left == left
    :right(right) => @right == right
    :everyone => true
  }
}

type Model { slot_count: Int, rows: List<Row> = [], bans: Set<(Whom, Int)> = Set() }

fn Model.slots(self) -> List<Int> { List.filled_by(@slot_count, slot => slot) }

fn Model.banned_slots(self, whom: Whom) -> List<Int> {
  @slots().filter(slot => @bans.has((whom, slot)))
}

fn Model.left_row(self, left: Int, slot: Int) -> Row? {
  try @rows.first_where(row => row.left == left and row.slot == slot)
}

fn Model.right_row(self, right: Int, slot: Int) -> Row? {
  try @rows.first_where(row => row.right == right and row.slot == slot)
}

fn Model.is_left_free(self, left: Int, slot: Int) -> Bool {
  @left_row(left, slot) is none
    and not @bans.has((:everyone, slot))
    and not @bans.has((:left(left), slot))
}

fn Model.is_right_free(self, right: Int, slot: Int) -> Bool {
  @right_row(right, slot) is none
    and not @bans.has((:everyone, slot))
    and not @bans.has((:right(right), slot))
}

fn Model.is_open(self, left: Int, right: Int, slot: Int) -> Bool {
  0 <= slot < @slot_count and @is_left_free(left, slot) and @is_right_free(right, slot)
}

// Whether a row is in a closed slot, or where one of its keys is away.
fn Model.breaks_a_ban(self) -> Bool {
  @bans.any(((whom, slot)) => @rows.any(row => row.slot == slot and row.is_covered_by(whom)))
}

fn Model.full_side(self, left: Int, right: Int) -> NoRoom? {
  if not @slots().any(slot => @is_left_free(left, slot)) { return :left_is_full }
  if not @slots().any(slot => @is_right_free(right, slot)) { return :right_is_full }
  none
}

// The rows in slots a and b that are joined to `start`.
fn Model.flood(self, start: Row, a: Int, b: Int) -> List<Row> {
  var reached: List<Row> = [start]
  loop {
    next = @rows.first_where(row => {
      (row.slot == a or row.slot == b)
        and not reached.has(row)
        and reached.any(other => other.left == row.left or other.right == row.right)
    }) else return reached

    reached.push(next)
  }
}

// Tries every swap that starts at one of the two keys, and sees which of them leave a slot open.
fn Model.fewest_moves(self, left: Int, right: Int) -> Int? {
  slots = @slots()
  if slots.any(slot => @is_open(left, right, slot)) { return 0 }
  var sizes = List<Int>()
  for start in @rows.filter(row => row.left == left or row.right == right) {
    for other in slots.filter(slot => slot != start.slot) {
      chain = @flood(start, start.slot, other)
      if chain.any(row => row.is_pinned) { continue }
      var swapped = self
      swapped.make(swapping(chain, start.slot, other))
      if swapped.breaks_a_ban() { continue }
      if slots.any(slot => swapped.is_open(left, right, slot)) { sizes.push(chain.size) }
    }
  }

  sizes.min()
}

// A slot that two keys can have once these moves are made.
data Plan { slot: Int, moves: List<Move> }

// The shortest usable chains, in the order in which they win a tie.
fn Model.shortest_chains(self, left: Int, right: Int) -> List<Plan> {
  var plans = List<Plan>()
  for left_free in 0..@slot_count {
    for right_free in 0..@slot_count {
      if not @is_left_free(left, left_free) or not @is_right_free(right, right_free) { continue }
      for in_the_way in [@right_row(right, left_free), @left_row(left, right_free)] {
        start = in_the_way else continue  // The key is away there, so that slot can't be freed.
        chain = @flood(start, left_free, right_free)
        if chain.any(row => row.is_pinned) { continue }
        moves = swapping(chain, left_free, right_free)
        var swapped = self
        swapped.make(moves)
        if not swapped.breaks_a_ban() { plans.push(Plan { slot: start.slot, moves }) }
      }
    }
  }

  fewest = plans.map(plan => plan.moves.size).min()
  plans.filter(plan => plan.moves.size == fewest)
}

fn swapping(chain: [Row], a: Int, b: Int) -> List<Move> {
  chain.map(row => Move { id: row.id, from: row.slot, to: a + b - row.slot })
}

// Every best way to find room for two keys. The first is the one to take.
fn Model.plans(self, left: Int, right: Int) -> List<Plan> {
  for slot in 0..@slot_count {
    if @is_open(left, right, slot) { return [Plan { slot, moves: [] }] }
  }

  @shortest_chains(left, right)
}

fn Model.refusal(self, left: Int, right: Int) -> NoRoom {
  if @full_side(left, right) is some(reason) { return reason }
  unpinned = Model { ..self, rows: @rows.map(row => Row { ..row, is_pinned: false }) }
  if unpinned.fewest_moves(left, right) is none { :keys_are_away } else { :chains_are_pinned }
}

fn Model.clash(self, left: Int, right: Int, slot: Int) -> Clash? {
  if not 0 <= slot < @slot_count { return :no_such_slot }
  if @bans.has((:everyone, slot)) { return :slot_is_closed }
  if @left_row(left, slot) is some(row) { return :left_is_busy(row.id) }
  if @bans.has((:left(left), slot)) { return :left_is_away }
  if @right_row(right, slot) is some(row) { return :right_is_busy(row.id) }
  if @bans.has((:right(right), slot)) { return :right_is_away }
  none
}

// The moves that take each pair out of a slot, in turn. The rows are oldest first.
fn Model.rounds_to_empty(self, slot: Int) -> List<List<Move>> fails NotEmptied {
  if not 0 <= slot < @slot_count { fail :no_such_slot }
  leaving = @rows.filter(row => row.slot == slot)
  if leaving.first_where(row => row.is_pinned) is some(row) { fail :pinned(row.id) }

  var model = self, rounds = List<List<Move>>()
  for row in leaving {
    plans = model.plans(row.left, row.right)
    plan = plans.first() else fail :stuck(row.id, model.refusal(row.left, row.right))
    round = plan.moves + [Move { id: row.id, from: slot, to: plan.slot }]
    model.make(round)
    rounds.push(round)
  }

  rounds
}

// The ticket's four steps, on a copy. The rows stay oldest first.
fn Model.with_ban(self, whom: Whom, slots: [Int]) -> Model fails NotEmptied {
  if slots.any(slot => not @slots().has(slot)) { fail :no_such_slot }
  leaving = @rows.filter(row => row.is_covered_by(whom) and slots.has(row.slot))
  if leaving.first_where(row => row.is_pinned) is some(row) { fail :pinned(row.id) }

  var model = self
  for slot in slots { model.bans.add((whom, slot)) }
  model.rows.retain(row => not leaving.has(row))
  for row in leaving {
    plans = model.plans(row.left, row.right)
    plan = plans.first() else fail :stuck(row.id, model.refusal(row.left, row.right))
    model.make(plan.moves)
    model.rows.push(Row { ..row, slot: plan.slot })
  }

  model.rows.sort_by(row => @rows.find_where(was => was.id == row.id) else panic("it's new"))
  model
}

// Trades the slots on a copy, and then looks for a rule that this has broken.
fn Model.with_trade(self, a: Int, b: Int) -> Model fails NotTraded {
  if not @slots().has(a) or not @slots().has(b) { fail :no_such_slot }
  var model = self
  for edit row in model.rows {
    if row.slot == a or row.slot == b { row.slot = a + b - row.slot }
  }

  for row in model.rows {
    if row.is_pinned and not @rows.has(row) { fail :pinned(row.id) }
  }

  for row in model.rows {
    if @bans.has((:everyone, row.slot)) { fail :slot_is_closed(row.id) }
    if @bans.has((:left(row.left), row.slot)) { fail :left_is_away(row.id) }
    if @bans.has((:right(row.right), row.slot)) { fail :right_is_away(row.id) }
  }

  model
}

fn Model.moves_since(self, before: Model) -> List<Move> {
  moves = List.filled_by(@rows.size, at => {
    Move { id: @rows[at].id, from: before.rows[at].slot, to: @rows[at].slot }
  })

  moves.filter(move => move.from != move.to)
}

// The moves of one call happen at once, so their order doesn't matter.
fn are_the_same(moves: [Move], expected: [Move]) -> Bool {
  moves.size == expected.size and expected.all(move => moves.has(move))
}

fn Model.make(edit self, moves: [Move]) {
  expect Set.of(moves.map(move => move.id)).size == moves.size
  for move in moves {
    edit row = @rows.first_where(row => row.id == move.id) else panic("an unknown pair moved")
    expect row.slot == move.from and move.to != move.from and not row.is_pinned
    row.slot = move.to
  }
}

// The counts show that a run has reached the hard cases.
type Run {
  table: PairSlots<Int, Int>,
  model: Model,
  key_count: Int,
  longest_chain: Int = 0,
  longest_tie: Int = 0,
  pinned_adds: Int = 0,
  emptied: Int = 0,
  pinned_empties: Int = 0,
  longest_exit_among_pins: Int = 0,
  came_back: Int = 0,
  bans_with_chains: Int = 0,
  bans_undone: Int = 0,
  away_adds: Int = 0,
  largest_trade: Int = 0,
  refused_trades: List<NotTraded> = [],
}

fn Run.new(slot_count: Size, key_count: Int) -> Run {
  Run { table: PairSlots.new(slot_count), model: Model { slot_count }, key_count }
}

fn Run.add(edit self, left: Int, right: Int) {
  fewest = @model.fewest_moves(left, right)
  plans = @model.plans(left, right)
  added = @table.add(left, right) catch reason {
    expect fewest is none and plans.is_empty() and reason == @model.refusal(left, right)
    if reason is :chains_are_pinned {
      expect @model.rows.any(row => row.is_pinned)
      @pinned_adds += 1
    }

    if reason is :keys_are_away { @away_adds += 1 }
    return
  }

  expect added.moves.size == fewest
  expect added.slot == plans[0].slot and are_the_same(added.moves, plans[0].moves)
  if plans.size > 1 { @longest_tie = max(@longest_tie, added.moves.size) }
  for lower in 0..added.slot { expect not @model.is_open(left, right, lower) }
  @longest_chain = max(@longest_chain, added.moves.size)
  @model.make(added.moves)
  @model.rows.push(Row { id: added.id, left, right, slot: added.slot })
}

fn Run.add_at(edit self, left: Int, right: Int, slot: Int) {
  id = @table.add_at(left, right, slot) catch clash {
    expect @model.clash(left, right, slot) == clash
    return
  }

  expect @model.clash(left, right, slot) is none
  @model.rows.push(Row { id, left, right, slot })
}

fn Run.empty_slot(edit self, slot: Int) {
  has_pins = @model.rows.any(row => row.is_pinned)
  rounds = @model.rounds_to_empty(slot) catch reason {
    expect @table.empty_slot(slot) fails reason
    if reason is :stuck(id, why) {
      stuck = @model.rows.first_where(row => row.id == id) else panic("it isn't in the table")

      // With marks, the reason can depend on where the older pairs went.
      if @model.bans.all(((whom, _)) => whom is :everyone) {
        expect why == @model.refusal(stuck.left, stuck.right)
      }

      if why is :chains_are_pinned {
        expect has_pins
        @pinned_empties += 1
      }
    }

    return
  }

  var expected = copy @model
  for round in rounds { expected.make(round) }
  moves = @table.empty_slot(slot)
  expect are_the_same(moves, expected.moves_since(@model))
  @model.make(moves)
  expect @model.rows.all(row => row.slot != slot)

  if moves.size > rounds.size { @emptied += 1 }
  for round in rounds {
    if has_pins {
      @longest_exit_among_pins = max(@longest_exit_among_pins, round.size - 1)
    }

    @came_back += round.count(move => not moves.any(net => net.id == move.id))
  }
}

fn Run.ban(edit self, whom: Whom, slots: [Int]) {
  leaving = @model.rows.filter(row => row.is_covered_by(whom) and slots.has(row.slot))
  expected = @model.with_ban(whom, slots) catch reason {
    expect ban(edit @table, whom, slots) fails reason
    if reason is :stuck(id, _) and id != leaving[0].id { @bans_undone += 1 }
    return
  }

  moves = ban(edit @table, whom, slots)
  expect are_the_same(moves, expected.moves_since(@model))
  @model.make(moves)
  @model.bans = expected.bans
  if moves.size > leaving.size { @bans_with_chains += 1 }
}

fn Run.lift(edit self, whom: Whom, slots: [Int]) {
  if slots.any(slot => not @model.slots().has(slot)) {
    expect lift(edit @table, whom, slots) fails NoSuchSlot {}
    return
  }

  lift(edit @table, whom, slots)
  for slot in slots { @model.bans.swap_remove((whom, slot)) }
}

// A trade's moves have to be in the model's order, which is oldest first.
fn Run.trade(edit self, a: Int, b: Int) {
  expected = @model.with_trade(a, b) catch reason {
    expect @table.trade_slots(a, b) fails reason
    @refused_trades.push(reason)
    return
  }

  moves = @table.trade_slots(a, b)
  expect moves == expected.moves_since(@model)
  @model.make(moves)
  @largest_trade = max(@largest_trade, moves.size)
}

fn Run.remove(edit self, pick: Int) {
  if @model.rows.is_empty() { return }
  row = @model.rows.remove(pick % @model.rows.size)
  expect @table.remove(row.id) == row.pair() and @table.remove(row.id) is none
}

fn Run.toggle_pin(edit self, pick: Int) {
  if @model.rows.is_empty() { return }
  edit row = @model.rows[pick % @model.rows.size]
  if row.is_pinned { @table.unpin(row.id) } else { @table.pin(row.id) }
  row.is_pinned = not row.is_pinned
}

fn Row.pair(self) -> Pair<Int, Int> {
  Pair { left: @left, right: @right, slot: @slot, is_pinned: @is_pinned }
}

fn Run.compare(self) {
  rows = @model.rows
  expect @table.size() == rows.size and @table.ids() == rows.map(row => row.id)
  expect rows.all(row => 0 <= row.slot < @model.slot_count and @table.get(row.id) == row.pair())
  expect Set.of(rows.map(row => (row.left, row.slot))).size == rows.size
  expect Set.of(rows.map(row => (row.right, row.slot))).size == rows.size
  expect not @model.breaks_a_ban() and @table.closed_slots() == @model.banned_slots(:everyone)
  for key in 0..@key_count {
    expect @table.left_marks(key) == @model.banned_slots(:left(key))
    expect @table.right_marks(key) == @model.banned_slots(:right(key))
  }

  for slot in -1..=@model.slot_count {
    expect @table.ids_in(slot) == rows.filter(row => row.slot == slot).map(row => row.id)
    for key in 0..@key_count {
      expect @table.id_by_left(key, slot) == @model.left_row(key, slot)?.id
      expect @table.right_of(key, slot) == @model.left_row(key, slot)?.right
      expect @table.id_by_right(key, slot) == @model.right_row(key, slot)?.id
      expect @table.left_of(key, slot) == @model.right_row(key, slot)?.left
    }
  }
}

type Few = Int where 0 <= it < 5
type AnySlot = Int where -1 <= it <= 4

type Step =
  | add(Few, Few)
  | add_at(Few, Few, AnySlot)
  | remove(u8)
  | toggle_pin(u8)
  | empty(AnySlot)
  | trade(AnySlot, AnySlot)

fn Run.step(edit self, step: Step) {
  match step {
    :add(left, right) => @add(left, right)
    :add_at(left, right, slot) => @add_at(left, right, slot)
    :remove(pick) => @remove(pick)
    :toggle_pin(pick) => @toggle_pin(pick)
    :empty(slot) => @empty_slot(slot)
    :trade(a, b) => @trade(a, b)
  }
}

test "any calls agree with the model" (slot_count: Few, steps: List<Step>) {
  var run = Run.new(slot_count, 5)
  for step in steps {
    run.step(step)
    run.compare()
  }
}

type FewSlots = List<AnySlot> where it.size <= 3
type BanStep = plain(Step) | ban(u8, FewSlots) | lift(u8, FewSlots)

fn whom_of(pick: Int, key_count: Int) -> Whom {
  key = pick / 3 % key_count
  match pick % 3 {
    0 => :left(key)
    1 => :right(key)
    else => :everyone
  }
}

test "any calls agree with the model, with marks and closing" (
  slot_count: Few,
  steps: List<BanStep>,
) {
  var run = Run.new(slot_count + 1, 5)
  for step in steps {
    match step {
      :plain(plain) => run.step(plain)
      :ban(pick, slots) => run.ban(whom_of(pick, 5), slots)
      :lift(pick, slots) => run.lift(whom_of(pick, 5), slots)
    }

    run.compare()
  }
}

// Generated steps seldom fill a table, so these runs keep one crowded.
test "long runs on a crowded table agree with the model" {
  (slot_count, key_count) = each((3, 20), (4, 12), (5, 9))
  has_pins = each(false, true)
  var run = Run.new(slot_count, key_count), rng = random.new(2027)
  for _ in 0..800 {
    for _ in 0..3 { run.add(rng.below(key_count), rng.below(key_count)) }
    run.add_at(rng.below(key_count), rng.below(key_count), rng.below(slot_count))
    if has_pins and rng.below(3) == 0 { run.toggle_pin(rng.below(1000)) }
    run.compare()

    // A slot can only be emptied if its keys have one to spare.
    if rng.below(8) == 0 {
      slot = rng.below(slot_count)
      run.empty_slot(slot)
      while run.model.rows.find_where(row => {
        row.slot == slot and (row.is_pinned or run.model.full_side(row.left, row.right) is not none)
      }) is some(at) {
        run.remove(at)
      }

      run.empty_slot(slot)
      run.compare()
    }

    run.remove(rng.below(1000))
  }

  expect run.longest_chain >= 4 and run.longest_tie >= 2 and run.emptied > 0
  if has_pins { expect run.pinned_adds > 0 and run.pinned_empties > 0 }
}

// Fills a table at random, and leaves each key a slot to spare, so that most slots can be emptied
// but few without chains. Some pairs are removed, so that they aren't stored in order of age.
fn tight_run(slot_count: Size, key_count: Int, pin_count: Int, edit rng: random.Rng) -> Run {
  var run = Run.new(slot_count, key_count)
  for _ in 0..10 * slot_count * key_count {
    left = rng.below(key_count)
    right = rng.below(key_count)
    if run.model.rows.count(row => row.left == left) < slot_count - 1
        and run.model.rows.count(row => row.right == right) < slot_count - 1 {
      run.add_at(left, right, rng.below(slot_count))
    }

    if rng.below(100) == 0 { run.remove(rng.below(1000)) }
  }

  for _ in 0..pin_count { run.toggle_pin(rng.below(1000)) }
  run
}

fn Run.try_each_slot(edit self) {
  table = @table
  model = @model
  for slot in 0..model.slot_count {
    @table = table
    @model = model
    @empty_slot(slot)
    @compare()
  }
}

test "each slot of a tight table is emptied as the model says" (seed: u32) {
  var rng = random.new(Int(seed))
  var run = tight_run(Size(3 + rng.below(3)), 4 + rng.below(9), rng.below(5), edit rng)
  run.try_each_slot()
}

test "tight tables reach long chains among pins, refusals and round trips" {
  (slot_count, key_count) = each((3, 20), (4, 12), (5, 9))
  var rng = random.new(2027), runs = List<Run>()
  for at in 0..100 {
    var run = tight_run(slot_count, key_count, at % 5, edit rng)
    run.try_each_slot()
    runs.push(run)
  }

  expect runs.any(run => run.longest_exit_among_pins >= 4)
  expect runs.any(run => run.pinned_empties > 0) and runs.any(run => run.came_back > 0)
}

// Each slot is nearly the one before, and lacks left key 0 or right key 0. So those keys have many
// free slots, whose chains run together for a while and then part.
fn run_with_many_free_slots(edit rng: random.Rng) -> Run {
  var run = Run.new(Size(4 + rng.below(7)), 6), rights = List.filled_by(6, key => key)
  rng.shuffle(edit rights)
  for slot in 0..run.model.slot_count {
    rights.swap(rng.below(6), rng.below(6))
    lacks_left = rng.below(2) == 0
    for left, right in rights {
      if (if lacks_left { left } else { right }) != 0 { run.add_at(left, right, slot) }
    }
  }

  for _ in 0..rng.below(12) { run.toggle_pin(rng.below(1000)) }
  run
}

test "a few keys with many free slots agree with the model" (seed: u32) {
  var rng = random.new(Int(seed))
  var run = run_with_many_free_slots(edit rng)
  for _ in 0..4 { run.add(0, 0) }
  run.compare()
}

test "so do they when some of their chains end where a key is away" (seed: u32) {
  var rng = random.new(Int(seed))
  var run = run_with_many_free_slots(edit rng)
  for _ in 0..rng.below(12) {
    at = rng.below(run.model.rows.size)
    Row { left, right, slot, .. } = run.model.rows[at]
    run.remove(at)
    if rng.below(4) > 0 { run.ban(:left(left), [slot]) }
    if rng.below(4) > 0 { run.ban(:right(right), [slot]) }
  }

  for _ in 0..4 { run.add(0, 0) }
  run.compare()
}

test "closing slots succeeds exactly when no key has more pairs than there'd be open slots" {
  (slot_count, key_count) = each((3, 12), (5, 8), (7, 5))
  var rng = random.new(2027), closed = 0, undone = 0
  for _ in 0..60 {
    var run = tight_run(slot_count, key_count, 0, edit rng)
    for _ in 0..rng.below(slot_count * key_count / 2) { run.remove(rng.below(1000)) }
    for _ in 0..3 {
      slots = List.filled_by(1 + rng.below(2), _ => rng.below(slot_count))
      wanted = Set.of(run.table.closed_slots() + slots).keys().sorted()
      rows = copy run.model.rows
      fits = rows.all(row => {
        max(
          rows.count(other => other.left == row.left),
          rows.count(other => other.right == row.right),
        ) <= slot_count - wanted.size
      })

      run.ban(:everyone, slots)
      run.compare()
      expect (run.table.closed_slots() == wanted) == fits
    }

    closed += run.bans_with_chains
    undone += run.bans_undone
  }

  expect closed > 0 and undone > 0
}

test "long runs on a crowded table with marks and closed slots agree with the model" {
  (slot_count, key_count) = each((3, 14), (5, 9), (7, 5))
  has_pins = each(false, true)
  var run = Run.new(slot_count, key_count), rng = random.new(2027)
  for _ in 0..600 {
    for _ in 0..3 { run.add(rng.below(key_count), rng.below(key_count)) }
    run.add_at(rng.below(key_count), rng.below(key_count), rng.below(slot_count))
    if has_pins and rng.below(3) == 0 { run.toggle_pin(rng.below(1000)) }
    for _ in 0..2 { run.remove(rng.below(1000)) }

    whom = whom_of(rng.below(1000), key_count)
    run.ban(whom, List.filled_by(1 + rng.below(2), _ => rng.below(slot_count)))
    run.compare()
    if rng.below(4) == 0 { run.empty_slot(rng.below(slot_count)) }

    // About one seat in eight stays banned.
    while run.model.bans.size > slot_count * key_count / 4 {
      (lifted, slot) = run.model.bans.key_at(rng.below(run.model.bans.size))
      run.lift(lifted, [slot])
    }

    if rng.below(2) == 0 { run.lift(:everyone, run.model.slots()) }
    run.compare()
  }

  expect run.longest_chain >= 3 and run.away_adds > 0
  expect run.bans_with_chains > 0 and run.bans_undone > 0
  if has_pins { expect run.pinned_adds > 0 }
}

test "trades on a tight table with pins, marks and a closed slot agree with the model" {
  var rng = random.new(2027), largest = 0, reasons = List<NotTraded>()
  for at in 0..60 {
    var run = tight_run(5, 8, at % 3, edit rng)
    for _ in 0..10 { run.remove(rng.below(1000)) }
    for _ in 0..8 { run.ban(whom_of(rng.below(1000), 8), [rng.below(5)]) }
    for _ in 0..10 {
      run.trade(rng.below(5), rng.below(5))
      run.compare()
      run.add(rng.below(8), rng.below(8))
    }

    largest = max(largest, run.largest_trade)
    reasons.extend(run.refused_trades)
  }

  expect largest >= 12
  expect reasons.any(reason => reason is :pinned(_))
  expect reasons.any(reason => reason is :slot_is_closed(_))
  expect reasons.any(reason => reason is :left_is_away(_))
  expect reasons.any(reason => reason is :right_is_away(_))
}
