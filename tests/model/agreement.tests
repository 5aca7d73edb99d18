// Generated and random calls, on which the package has to agree with the model.
import pairslots { NotTraded }
import random
import ../helpers { Whom }
import ./model { Row }
import ./run { Run }
import ./tables { run_with_many_free_slots, tight_run }

type Few = Int where 0 <= it < 5
type AnySlot = Int where -1 <= it <= 4

type Step =
  | add(Few, Few)
  | add_at(Few, Few, AnySlot)
  | remove(u8)
  | toggle_pin(u8)
  | empty(AnySlot)
  | trade(AnySlot, AnySlot)

fn Run.step(edit self, step: Step) {
  match step {
    :add(left, right) => @add(left, right)
    :add_at(left, right, slot) => @add_at(left, right, slot)
    :remove(pick) => @remove(pick)
    :toggle_pin(pick) => @toggle_pin(pick)
    :empty(slot) => @empty_slot(slot)
    :trade(a, b) => @trade(a, b)
  }
}

test "any calls agree with the model" (slot_count: Few, steps: List<Step>) {
  var run = Run.new(slot_count, 5)
  for step in steps {
    run.step(step)
    run.compare()
  }
}

type FewSlots = List<AnySlot> where it.size <= 3
type BanStep = plain(Step) | ban(u8, FewSlots) | lift(u8, FewSlots)

fn whom_of(pick: Int, key_count: Int) -> Whom {
  key = pick / 3 % key_count
  match pick % 3 {
    0 => :left(key)
    1 => :right(key)
    else => :everyone
  }
}

test "any calls agree with the model, with marks and closing" (
  slot_count: Few,
  steps: List<BanStep>,
) {
  var run = Run.new(slot_count + 1, 5)
  for step in steps {
    match step {
      :plain(plain) => run.step(plain)
      :ban(pick, slots) => run.ban(whom_of(pick, 5), slots)
      :lift(pick, slots) => run.lift(whom_of(pick, 5), slots)
    }

    run.compare()
  }
}

// Generated steps seldom fill a table, so these runs keep one crowded.
test "long runs on a crowded table agree with the model" {
  (slot_count, key_count) = each((3, 20), (4, 12), (5, 9))
  has_pins = each(false, true)
  var run = Run.new(slot_count, key_count), rng = random.new(2027)
  for _ in 0..800 {
    for _ in 0..3 { run.add(rng.below(key_count), rng.below(key_count)) }
    run.add_at(rng.below(key_count), rng.below(key_count), rng.below(slot_count))
    if has_pins and rng.below(3) == 0 { run.toggle_pin(rng.below(1000)) }
    run.compare()

    // A slot can only be emptied if its keys have one to spare.
    if rng.below(8) == 0 {
      slot = rng.below(slot_count)
      run.empty_slot(slot)
      while run.model.rows.find_where(row => {
        row.slot == slot and (row.is_pinned or run.model.full_side(row.left, row.right) is not none)
      }) is some(at) {
        run.remove(at)
      }

      run.empty_slot(slot)
      run.compare()
    }

    run.remove(rng.below(1000))
  }

  expect run.reached.longest_chain >= 4
    and run.reached.longest_tie >= 2
    and run.reached.empties_with_chains > 0
  if has_pins {
    expect run.reached.pinned_adds > 0 and run.reached.pinned_empties > 0
  }
}

fn Run.try_each_slot(edit self) {
  table = @table
  model = @model
  for slot in 0..model.slot_count {
    @table = table
    @model = model
    @empty_slot(slot)
    @compare()
  }
}

test "each slot of a tight table is emptied as the model says" (seed: u32) {
  var rng = random.new(Int(seed))
  var run = tight_run(Size(3 + rng.below(3)), 4 + rng.below(9), rng.below(5), edit rng)
  run.try_each_slot()
}

test "tight tables reach long chains among pins, refusals and round trips" {
  (slot_count, key_count) = each((3, 20), (4, 12), (5, 9))
  var rng = random.new(2027), runs = List<Run>()
  for at in 0..100 {
    var run = tight_run(slot_count, key_count, at % 5, edit rng)
    run.try_each_slot()
    runs.push(run)
  }

  expect runs.any(run => run.reached.longest_exit_among_pins >= 4)
  expect runs.any(run => run.reached.pinned_empties > 0)
    and runs.any(run => run.reached.came_back > 0)
}

test "a few keys with many free slots agree with the model" (seed: u32) {
  var rng = random.new(Int(seed))
  var run = run_with_many_free_slots(edit rng)
  for _ in 0..4 { run.add(0, 0) }
  run.compare()
}

test "many free slots agree with the model when some chains end where a key is away" (seed: u32) {
  var rng = random.new(Int(seed))
  var run = run_with_many_free_slots(edit rng)
  for _ in 0..rng.below(12) {
    at = rng.below(run.model.rows.size)
    Row { left, right, slot, .. } = run.model.rows[at]
    run.remove(at)
    if rng.below(4) > 0 { run.ban(:left(left), [slot]) }
    if rng.below(4) > 0 { run.ban(:right(right), [slot]) }
  }

  for _ in 0..4 { run.add(0, 0) }
  run.compare()
}

test "closing slots succeeds exactly when no key has more pairs than there'd be open slots" {
  (slot_count, key_count) = each((3, 12), (5, 8), (7, 5))
  var rng = random.new(2027), closed = 0, undone = 0
  for _ in 0..60 {
    var run = tight_run(slot_count, key_count, 0, edit rng)
    for _ in 0..rng.below(slot_count * key_count / 2) { run.remove(rng.below(1000)) }
    for _ in 0..3 {
      slots = List.filled_by(1 + rng.below(2), _ => rng.below(slot_count))
      wanted = Set.of(run.table.closed_slots() + slots).keys().sorted()
      rows = copy run.model.rows
      fits = rows.all(row => {
        max(
          rows.count(other => other.left == row.left),
          rows.count(other => other.right == row.right),
        ) <= slot_count - wanted.size
      })

      run.ban(:everyone, slots)
      run.compare()
      expect (run.table.closed_slots() == wanted) == fits
    }

    closed += run.reached.bans_with_chains
    undone += run.reached.bans_undone
  }

  expect closed > 0 and undone > 0
}

test "long runs on a crowded table with marks and closed slots agree with the model" {
  (slot_count, key_count) = each((3, 14), (5, 9), (7, 5))
  has_pins = each(false, true)
  var run = Run.new(slot_count, key_count), rng = random.new(2027)
  for _ in 0..600 {
    for _ in 0..3 { run.add(rng.below(key_count), rng.below(key_count)) }
    run.add_at(rng.below(key_count), rng.below(key_count), rng.below(slot_count))
    if has_pins and rng.below(3) == 0 { run.toggle_pin(rng.below(1000)) }
    for _ in 0..2 { run.remove(rng.below(1000)) }

    whom = whom_of(rng.below(1000), key_count)
    run.ban(whom, List.filled_by(1 + rng.below(2), _ => rng.below(slot_count)))
    run.compare()
    if rng.below(4) == 0 { run.empty_slot(rng.below(slot_count)) }

    // About one seat in eight stays banned.
    while run.model.bans.size > slot_count * key_count / 4 {
      (lifted, slot) = run.model.bans.key_at(rng.below(run.model.bans.size))
      run.lift(lifted, [slot])
    }

    if rng.below(2) == 0 { run.lift(:everyone, run.model.slots()) }
    run.compare()
  }

  expect run.reached.longest_chain >= 3 and run.reached.away_adds > 0
  expect run.reached.bans_with_chains > 0 and run.reached.bans_undone > 0
  if has_pins { expect run.reached.pinned_adds > 0 }
}

test "trades on a tight table with pins, marks and a closed slot agree with the model" {
  var rng = random.new(2027), largest = 0, reasons = List<NotTraded>()
  for at in 0..60 {
    var run = tight_run(5, 8, at % 3, edit rng)
    for _ in 0..10 { run.remove(rng.below(1000)) }
    for _ in 0..8 { run.ban(whom_of(rng.below(1000), 8), [rng.below(5)]) }
    for _ in 0..10 {
      run.trade(rng.below(5), rng.below(5))
      run.compare()
      run.add(rng.below(8), rng.below(8))
    }

    largest = max(largest, run.reached.largest_trade)
    reasons.extend(run.reached.refused_trades)
  }

  expect largest >= 12
  expect reasons.any(reason => reason is :pinned(_))
  expect reasons.any(reason => reason is :slot_is_closed(_))
  expect reasons.any(reason => reason is :left_is_away(_))
  expect reasons.any(reason => reason is :right_is_away(_))
}
