// Tables with no marks or closed slots, in which a careless `add` would run out of time.
import pairslots { PairSlots }
import ../helpers { moved, table_of }

// The answers would be the same if each add followed the long chain to its end, but that's over ten
// billion steps, so the test would run out of time.
test "a long chain isn't followed when a short one will do" {
  n = 100_000
  var table = table_of(2, [(0, 0, 0), (0, 1, 1)])
  for key in 1..=n {
    // The right key's chain is tried first, and has every earlier pair in it.
    last = table.add_at(key, key + 1, 0)
    expect table.add(key, key).moves == [moved(last, 0, 1)]
  }
}

// The test would run out of time if each add copied what the key already has.
test "a busy key takes a low free slot at once" {
  n = 200_000
  var table = table_of(n + 1, List.filled_by(n, at => (0, at, at + 1)))
  for _ in 0..n {
    added = table.add(0, -1)
    expect added.slot == 0
    _ = table.remove(added.id)
  }
}

// Some of the later pairs have hundreds of free slots on each side, none in common, and no chain of
// one pair. Following a chain for each combination of those would run out of time.
test "a frame with thousands of slots is filled sender by sender" {
  ports = 5
  share = 600
  var frame = PairSlots<Int, Int>.new(ports * share)
  for sender in 0..ports {
    for receiver in 0..ports {
      for _ in 0..share { _ = frame.add(sender, receiver) }
    }
  }

  expect frame.size() == ports * ports * share
}
