// The words in which each refusal is printed.
import pairslots { Clash, NoRoom, NoSuchPair, NoSuchSlot, NotEmptied, NotTraded, id_of }
import ./helpers { table_of }

test "a refusal to add says why" {
  expect "{NoRoom.left_is_full}" == "the left key has no free slot"
  expect "{NoRoom.right_is_full}" == "the right key has no free slot"
  expect "{NoRoom.chains_are_pinned}" == "every chain that would make room has a pinned pair in it"
  expect "{NoRoom.keys_are_away}" == "no chain can make room, because keys are away"
}

test "a refusal at a chosen slot says why" {
  expect "{Clash.no_such_slot}" == "there is no such slot"
  expect "{Clash.slot_is_closed}" == "that slot is closed"
  expect "{Clash.left_is_busy(id_of(0))}" == "the left key already has a pair in that slot"
  expect "{Clash.left_is_away}" == "the left key is away in that slot"
  expect "{Clash.right_is_busy(id_of(0))}" == "the right key already has a pair in that slot"
  expect "{Clash.right_is_away}" == "the right key is away in that slot"
}

test "a call on a pair or a slot that isn't there says so" {
  var table = table_of(1, [(1, 9, 0)])
  _ = table.remove(id_of(0))
  expect table.pin(id_of(0)) fails NoSuchPair {}
  expect "{NoSuchPair {}}" == "there is no such pair"
  expect table.empty_slot(1) fails NotEmptied.no_such_slot
  expect "{NotEmptied.no_such_slot}" == "there is no such slot"
  expect table.reopen_slots([1]) fails NoSuchSlot {}
  expect "{NoSuchSlot {}}" == "there is no such slot"
}

test "a refusal to trade says why" {
  id = id_of(0)
  expect "{NotTraded.no_such_slot}" == "there is no such slot"
  expect "{NotTraded.pinned(id)}" == "a pair is pinned in one of those slots"
  expect "{NotTraded.slot_is_closed(id)}" == "a pair would go to a closed slot"
  expect "{NotTraded.left_is_away(id)}" == "a pair would go where its left key is away"
  expect "{NotTraded.right_is_away(id)}" == "a pair would go where its right key is away"
}
