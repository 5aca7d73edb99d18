test "a seat is found by its key and its slot together" {
  var seats = Seats<Text, Int>.new()
  seats.put("ann", 3, 30)
  seats.put("ann", 4, 40)
  seats.clear("ann", 4)
  seats.clear("bo", 3)
  expect seats.get("ann", 3) == 30
  expect seats.get("ann", 4) is none and seats.get("bo", 3) is none
}

test "a key is forgotten along with its last seat" {
  var seats = Seats<Int, Int>.new()
  for key in 0..100 {
    seats.put(key, 7, key)
    seats.clear(key, 7)
  }

  expect seats.rows.is_empty()
}
