// Jobs on tables with no marks or closed slots.
import ./jobs { Table, add_all, check, random_pairs, timed }

pub fn time_all() {
  _ = fill("random and full", 40, random_pairs(25_000, 40))
  _ = fill("random and full", 1000, random_pairs(1000, 1000))
  _ = fill("all meet all, in order", 300, List.filled_by(90_000, at => (at / 300, at % 300)))
  _ = fill(
    "five senders, in order",
    10_000,
    List.filled_by(50_000, at => (at / 10_000, at / 2000 % 5)),
  )
  _ = fill("one key meets all", 20_000, List.filled_by(20_000, at => (0, at)))
  fill_one_long_chain()
  refuse_among_pins(2000)
  empty_the_busiest_slot()
  trade_among(1000, 1000)
  trade_among(25_000, 40)
  trade_among(500_000, 2)
}

fn fill(title: Str, slot_count: Size, pairs: [(Int, Int)]) -> Table {
  var table = Table.new(slot_count)
  timed("{title}, {pairs.size.with_commas()} pairs in {slot_count} slots", () => {
    add_all(edit table, pairs)
  })

  for at, id in table.ids() {
    (left, right) = pairs[at]
    slot = table.get(id)?.slot else panic("a pair is lost")
    is_seated = table.id_by_left(left, slot) == id and table.id_by_right(right, slot) == id
    check(is_seated, "a pair isn't in its seats")
  }

  table
}

// Each step joins a new pair to the end of a long chain, which mustn't be followed.
fn fill_one_long_chain() {
  var links: List<(Int, Int)> = [(0, 0), (0, 1)]
  for key in 1..500_000 { links.extend([(key, key + 1), (key, key)]) }
  _ = fill("one long chain", 2, links)
}

// Each key has half of the slots free, so there are as many chains to try as there can be.
fn refuse_among_pins(slot_count: Size) {
  var table = Table.new(slot_count)
  for slot in 0..slot_count { table.pin(table.add_at(slot % 2, slot % 2, slot)) }
  timed("one refusal, with every chain pinned in {slot_count} slots", () => {
    added = table.add(0, 1) catch :chains_are_pinned { return 0 }
    added.moves.size
  })

  check(table.size() == slot_count, "a pinned pair moved")
}

fn empty_the_busiest_slot() {
  var table = fill("random with a slot to spare", 41, random_pairs(25_000, 40))
  timed("emptying its busiest slot", () => table.empty_slot(0).size)
  check(table.ids_in(0).is_empty(), "the slot isn't empty")
}

// Every key is full, so a trade moves two pairs for each.
fn trade_among(key_count: Size, slot_count: Size) {
  var table = Table.new(slot_count)
  for key in 0..key_count {
    for slot in 0..slot_count { _ = table.add_at(key, (key + slot) % key_count, slot) }
  }

  before = (table.ids_in(0), table.ids_in(1))
  title = "trading two of {slot_count} slots, among {table.size().with_commas()} pairs"
  timed(title, () => table.trade_slots(0, 1).size)
  check((table.ids_in(1), table.ids_in(0)) == before, "the slots weren't traded")
}
