fn set_of(start: Size, end: Size) -> SlotSet {
  var set = SlotSet.new()
  for slot in start..end { set.add(slot) }
  set
}

test "a run is stepped over to its very end, from anywhere in it" {
  start = each(0, 1, 1000, (1 << 56) - 300)
  end = start + each(0, 1, 2, 24, 255, 256, 300)
  set = set_of(start, end)
  for slot in start..=end { expect set.skip(slot) == end }
  if start > 0 { expect set.skip(start - 1) == start - 1 }
}

type Edit = add(u8, u8) | remove(u8)

test "any edits agree with a plain set, and leave no node behind" (edits: List<Edit>) {
  var set = SlotSet.new(), plain = Set<Int>()
  for step in edits {
    match step {
      :add(start, end) => for slot in Int(start)..=Int(end) {
        set.add(slot)
        plain.add(slot)
      }
      :remove(slot) => {
        set.remove(slot)
        plain.swap_remove(slot)
      }
    }
  }

  var gap = 256
  for slot in reverse 0..256 {
    if not plain.has(slot) { gap = slot }
    expect set.has(slot) == plain.has(slot) and set.skip(slot) == gap
  }

  expect set.list().sorted() == plain.keys().sorted() and set.nodes.size <= 2 * plain.size
  for slot in plain { set.remove(slot) }
  expect set.is_empty()
}
