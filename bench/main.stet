// Times large tables, in the shapes that make the most work, and checks what they end up holding.
// With the argument `bans`, it stops after those in bans.stet.
import pairslots { PairSlots }
import random
import ./bans

fn report(title: Str, start: MonotonicTime, moves: Int) {
  Console.print("{title}: {(Clock.monotonic() - start).ms()} ms, {moves.with_commas()} moves")
}

// Gives each of `key_count` keys on each side `degree` pairs, in a random order.
fn random_pairs(key_count: Size, degree: Size) -> List<(Int, Int)> {
  var rng = random.new(1)
  var lefts = List.filled_by(key_count * degree, at => at % key_count), rights = copy lefts
  rng.shuffle(edit lefts)
  rng.shuffle(edit rights)
  List.filled_by(lefts.size, at => (lefts[at], rights[at]))
}

fn fill(title: Str, slot_count: Size, pairs: [(Int, Int)]) -> PairSlots<Int, Int> {
  start = Clock.monotonic()
  var table = PairSlots<Int, Int>.new(slot_count), moves = 0
  for (left, right) in pairs { moves += table.add(left, right).moves.size }
  report("{title}, {pairs.size.with_commas()} pairs in {slot_count} slots", start, moves)

  for at, id in table.ids() {
    (left, right) = pairs[at]
    slot = table.get(id)?.slot else panic("a pair is lost")
    if table.id_by_left(left, slot) != id or table.id_by_right(right, slot) != id {
      panic("a pair isn't in its seats")
    }
  }

  table
}

// Each key has half of the slots free, so there are as many chains to try as there can be.
fn refuse_among_pins(slot_count: Size) {
  var table = PairSlots<Int, Int>.new(slot_count)
  for slot in 0..slot_count { table.pin(table.add_at(slot % 2, slot % 2, slot)) }
  start = Clock.monotonic()
  _ = table.add(0, 1) catch :chains_are_pinned {
    report("one refusal, with every chain pinned in {slot_count} slots", start, 0)
    return
  }

  panic("a pinned pair moved")
}

// Each key is away in four slots of 48, so some chains can't be used.
fn fill_among_marks(key_count: Size) {
  var table = PairSlots<Int, Int>.new(48), rng = random.new(2)
  for key in 0..key_count {
    _ = table.mark_left_away(key, List.filled_by(4, _ => rng.below(48)))
    _ = table.mark_right_away(key, List.filled_by(4, _ => rng.below(48)))
  }

  var start = Clock.monotonic(), moves = 0
  for (left, right) in random_pairs(key_count, 40) { moves += table.add(left, right).moves.size }
  report("random among marks, {table.size().with_commas()} pairs in 48 slots", start, moves)

  start = Clock.monotonic()
  moves = 0
  for key in 0..key_count { moves += table.mark_left_away(key, [rng.below(48)]).size }
  report("marking each left key away in one more", start, moves)

  start = Clock.monotonic()
  moves = table.close_slots([0]).size
  report("closing the busiest of those slots", start, moves)
}

// As when time has passed. Each pair that's put back has to get past all the closed slots.
fn close_the_lowest(count: Size) {
  var table = PairSlots<Int, Int>.new(Size(1 << 56))
  for slot in 0..count { _ = table.add_at(slot, slot, slot) }
  start = Clock.monotonic()
  moves = table.close_slots(List.filled_by(count, slot => slot))
  report("closing the lowest {count.with_commas()} slots, with a pair in each", start, moves.size)
}

// Every key is full, so a trade moves two pairs for each.
fn trade_among(key_count: Size, slot_count: Size) {
  var table = PairSlots<Int, Int>.new(slot_count)
  for key in 0..key_count {
    for slot in 0..slot_count { _ = table.add_at(key, (key + slot) % key_count, slot) }
  }

  before = (table.ids_in(0), table.ids_in(1))
  start = Clock.monotonic()
  moves = table.trade_slots(0, 1)
  title = "trading two of {slot_count} slots, among {table.size().with_commas()} pairs"
  report(title, start, moves.size)
  if (table.ids_in(1), table.ids_in(0)) != before { panic("the slots weren't traded") }
}

fn main() {
  bans.time_all()
  if Env.args() is [only] and only.text() == "bans" { return }

  _ = fill("random and full", 40, random_pairs(25_000, 40))
  _ = fill("random and full", 1000, random_pairs(1000, 1000))
  _ = fill("all meet all, in order", 300, List.filled_by(90_000, at => (at / 300, at % 300)))
  _ = fill(
    "five senders, in order",
    10_000,
    List.filled_by(50_000, at => (at / 10_000, at / 2000 % 5)),
  )
  _ = fill("one key meets all", 20_000, List.filled_by(20_000, at => (0, at)))

  // Each step joins a new pair to the end of a long chain, which mustn't be followed.
  var links: List<(Int, Int)> = [(0, 0), (0, 1)]
  for key in 1..500_000 { links.extend([(key, key + 1), (key, key)]) }
  _ = fill("one long chain", 2, links)

  refuse_among_pins(2000)

  var table = fill("random with a slot to spare", 41, random_pairs(25_000, 40))
  start = Clock.monotonic()
  moves = table.empty_slot(0)
  report("emptying its busiest slot", start, moves.size)
  if not table.ids_in(0).is_empty() { panic("the slot isn't empty") }

  fill_among_marks(25_000)
  close_the_lowest(50_000)
  trade_among(1000, 1000)
  trade_among(25_000, 40)
  trade_among(500_000, 2)
}
