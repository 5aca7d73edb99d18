// Makes each call on both the package and the model, and expects them to agree.
import pairslots { Move, NoSuchSlot, Pair, PairSlots }
import ../helpers { Whom, ban, lift }
import ./hard_cases { HardCases }
import ./model { Model, Row }

pub data Run {
  table: PairSlots<Int, Int>,
  model: Model,
  key_count: Int,
  reached: HardCases = HardCases {},
}

pub fn Run.new(slot_count: Size, key_count: Int) -> Run {
  Run { table: PairSlots.new(slot_count), model: Model { slot_count }, key_count }
}

pub fn Run.add(edit self, left: Int, right: Int) {
  fewest = @model.fewest_moves(left, right)
  plans = @model.plans(left, right)
  added = @table.add(left, right) catch reason {
    expect fewest is none and plans.is_empty() and reason == @model.refusal(left, right)
    if reason is :chains_are_pinned {
      expect @model.rows.any(row => row.is_pinned)
      @reached.pinned_adds += 1
    }

    if reason is :keys_are_away { @reached.away_adds += 1 }
    return
  }

  expect added.moves.size == fewest
  expect added.slot == plans[0].slot and are_the_same(added.moves, plans[0].moves)
  if plans.size > 1 {
    @reached.longest_tie = max(@reached.longest_tie, added.moves.size)
  }

  for lower in 0..added.slot { expect not @model.is_free_for_both(left, right, lower) }
  @reached.longest_chain = max(@reached.longest_chain, added.moves.size)
  @model.make(added.moves)
  @model.rows.push(Row { id: added.id, left, right, slot: added.slot })
}

pub fn Run.add_at(edit self, left: Int, right: Int, slot: Int) {
  id = @table.add_at(left, right, slot) catch clash {
    expect @model.clash(left, right, slot) == clash
    return
  }

  expect @model.clash(left, right, slot) is none
  @model.rows.push(Row { id, left, right, slot })
}

pub fn Run.empty_slot(edit self, slot: Int) {
  has_pins = @model.rows.any(row => row.is_pinned)
  rounds = @model.rounds_to_empty(slot) catch reason {
    expect @table.empty_slot(slot) fails reason
    if reason is :stuck(id, why) {
      stuck = @model.rows.first_where(row => row.id == id) else panic("it isn't in the table")

      // With marks, the reason can depend on where the older pairs went.
      if @model.bans.all(((whom, _)) => whom is :everyone) {
        expect why == @model.refusal(stuck.left, stuck.right)
      }

      if why is :chains_are_pinned {
        expect has_pins
        @reached.pinned_empties += 1
      }
    }

    return
  }

  var expected = copy @model
  for round in rounds { expected.make(round) }
  moves = @table.empty_slot(slot)
  expect are_the_same(moves, expected.moves_since(@model))
  @model.make(moves)
  expect @model.rows.all(row => row.slot != slot)

  if moves.size > rounds.size { @reached.empties_with_chains += 1 }
  for round in rounds {
    if has_pins {
      @reached.longest_exit_among_pins = max(@reached.longest_exit_among_pins, round.size - 1)
    }

    @reached.came_back += round.count(move => not moves.any(net => net.id == move.id))
  }
}

pub fn Run.ban(edit self, whom: Whom, slots: [Int]) {
  leaving = @model.rows.filter(row => row.is_covered_by(whom) and slots.has(row.slot))
  expected = @model.with_ban(whom, slots) catch reason {
    expect ban(edit @table, whom, slots) fails reason
    if reason is :stuck(id, _) and id != leaving[0].id { @reached.bans_undone += 1 }
    return
  }

  moves = ban(edit @table, whom, slots)
  expect are_the_same(moves, expected.moves_since(@model))
  @model.make(moves)
  @model.bans = expected.bans
  if moves.size > leaving.size { @reached.bans_with_chains += 1 }
}

pub fn Run.lift(edit self, whom: Whom, slots: [Int]) {
  if slots.any(slot => not @model.slots().has(slot)) {
    expect lift(edit @table, whom, slots) fails NoSuchSlot {}
    return
  }

  lift(edit @table, whom, slots)
  for slot in slots { @model.bans.swap_remove((whom, slot)) }
}

// A trade's moves have to be in the model's order, which is oldest first.
pub fn Run.trade(edit self, a: Int, b: Int) {
  expected = @model.with_trade(a, b) catch reason {
    expect @table.trade_slots(a, b) fails reason
    @reached.refused_trades.push(reason)
    return
  }

  moves = @table.trade_slots(a, b)
  expect moves == expected.moves_since(@model)
  @model.make(moves)
  @reached.largest_trade = max(@reached.largest_trade, moves.size)
}

pub fn Run.remove(edit self, pick: Int) {
  if @model.rows.is_empty() { return }
  row = @model.rows.remove(pick % @model.rows.size)
  expect @table.remove(row.id) == row.pair() and @table.remove(row.id) is none
}

pub fn Run.toggle_pin(edit self, pick: Int) {
  if @model.rows.is_empty() { return }
  edit row = @model.rows[pick % @model.rows.size]
  if row.is_pinned { @table.unpin(row.id) } else { @table.pin(row.id) }
  row.is_pinned = not row.is_pinned
}

fn Row.pair(self) -> Pair<Int, Int> {
  Pair { left: @left, right: @right, slot: @slot, is_pinned: @is_pinned }
}

pub fn Run.compare(self) {
  rows = @model.rows
  expect @table.size() == rows.size and @table.ids() == rows.map(row => row.id)
  expect rows.all(row => 0 <= row.slot < @model.slot_count and @table.get(row.id) == row.pair())
  expect Set.of(rows.map(row => (row.left, row.slot))).size == rows.size
  expect Set.of(rows.map(row => (row.right, row.slot))).size == rows.size
  expect not @model.breaks_a_ban() and @table.closed_slots() == @model.banned_slots(:everyone)
  for key in 0..@key_count {
    expect @table.left_marks(key) == @model.banned_slots(:left(key))
    expect @table.right_marks(key) == @model.banned_slots(:right(key))
  }

  for slot in -1..=@model.slot_count {
    expect @table.ids_in(slot) == rows.filter(row => row.slot == slot).map(row => row.id)
    for key in 0..@key_count {
      expect @table.id_by_left(key, slot) == @model.left_row(key, slot)?.id
      expect @table.right_of(key, slot) == @model.left_row(key, slot)?.right
      expect @table.id_by_right(key, slot) == @model.right_row(key, slot)?.id
      expect @table.left_of(key, slot) == @model.right_row(key, slot)?.left
    }
  }
}

// The moves of one call happen at once, so their order doesn't matter.
fn are_the_same(moves: [Move], expected: [Move]) -> Bool {
  moves.size == expected.size and expected.all(move => moves.has(move))
}
