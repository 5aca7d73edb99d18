test "a partner is found from either side" {
  var lessons = PairSlots<Text, Int>.new(3)
  id = lessons.add_at("ann", 7, 2)
  expect lessons.right_of("ann", 2) == 7 and lessons.left_of(7, 2) == "ann"
  expect lessons.id_by_left("ann", 2) == id and lessons.id_by_right(7, 2) == id
  expect lessons.right_of("ann", each(-1, 0, 3)) is none and lessons.left_of(8, 2) is none
  expect lessons.ids() == [id] and lessons.size() == 1
}

test "a chosen slot has to exist, and be free on both sides" {
  var lessons = PairSlots<Text, Int>.new(3)
  id = lessons.add_at("ann", 7, 2)
  before = lessons
  expect lessons.add_at("ann", 8, 2) fails Clash.left_is_busy(id)
  expect lessons.add_at("bo", 7, 2) fails Clash.right_is_busy(id)
  expect lessons.add_at("bo", 8, each(-1, 3)) fails Clash.no_such_slot
  expect lessons == before
}

test "a left key and a right key are different even if they're equal" {
  var calls = PairSlots<Int, Int>.new(1)
  _ = calls.add_at(1, 2, 0)
  _ = calls.add_at(2, 1, 0)
  _ = calls.add_at(3, 3, 0)
  expect calls.size() == 3
}

test "a removed pair frees both seats, and isn't mistaken for the next one there" {
  var lessons = PairSlots<Text, Int>.new(1)
  first = lessons.add_at("ann", 7, 0)
  expect lessons.remove(first) == Pair<Text, Int> { left: "ann", right: 7, slot: 0 }
  expect lessons.right_of("ann", 0) is none and lessons.left_of(7, 0) is none
  second = lessons.add_at("ann", 7, 0)
  expect lessons.remove(first) is none and lessons.ids() == [second]
}
