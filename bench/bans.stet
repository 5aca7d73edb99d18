// Times tables with many marks and closed slots, and checks their answers.
import pairslots { PairSlots }

type Table = PairSlots<Int, Int>

fn timed<E>(title: Str, job: fn() -> Bool fails E) {
  start = Clock.monotonic()
  if not job() { panic("the answers are wrong") }
  Console.print("{title}: {(Clock.monotonic() - start).ms()} ms")
}

fn slots(start: Int, count: Size) -> List<Int> { List.filled_by(count, at => start + at) }

fn close_as_time_passes() -> Bool {
  var table = Table.new(100_002)
  table.pin(table.add_at(0, 0, 0))
  for now in 1..=100_000 {
    _ = table.close_slots([now])
    added = table.add(0, 0)
    if added.slot != now + 1 { return false }
    _ = table.remove(added.id)
  }

  true
}

fn add_around_a_closed_day() -> Bool {
  var table = Table.new(86_500)
  _ = table.close_slots(slots(10, 86_400))
  open = slots(0, 10) + slots(86_410, 10)
  slots(0, 5000).all(key => open.all(slot => table.add(key, key).slot == slot))
    and table.empty_slot(0).all(move => move.to == 86_420)
}

fn add_after_a_day_away() -> Bool {
  var table = Table.new(106_400)
  _ = table.mark_right_away(0, slots(0, 86_400))
  slots(0, 20_000).all(sender => table.add(sender, 0).slot == 86_400 + sender)
}

// Every key has just as many free slots as it asks for pairs.
fn fill_a_frame() -> Bool {
  var frame = Table.new(1124), refused = 0
  for key in 0..64 {
    _ = frame.mark_left_away(key, slots(37 * key * key % 1024, 100))
    _ = frame.mark_right_away(key, slots((91 * key * key + 500) % 1024, 100))
  }

  for at in 0..64 * 64 * 16 {
    _ = frame.add(at / 1024, at / 16 % 64) catch :keys_are_away {
      refused += 1
      continue
    }
  }

  frame.size() == 63_465 and refused == 2071
}

pub fn time_all() {
  timed("closing 100,000 slots above a pinned pair, with an add after each", close_as_time_passes)
  timed("100,000 pairs on both sides of 86,400 closed slots", add_around_a_closed_day)
  timed("20,000 pairs for a key that's away in the first 86,400 slots", add_after_a_day_away)
  timed("a full frame of 64 keys a side, each away in 100 of 1,124 slots", fill_a_frame)
}
