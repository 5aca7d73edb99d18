const all_three: List<Who<Int, Int>> = [:left(1), :right(1), :everyone]

test "a ban is listed once, lowest first, and only for whom it was made" {
  who = each(all_three)
  var bans = Bans<Int, Int>.new()
  bans.add(who, [5, 0, 5, 3])
  bans.lift(who, [3, 4])
  for other in all_three + [:left(2), :right(2)] {
    expect bans.slots(other) == if other == who { [0, 5] } else { [] }
    expect bans.has(other, 5) == (other == who) and not bans.has(other, 3)
  }
}

test "lifting one ban on a slot leaves the others" {
  lifted = each(all_three)
  var bans = Bans<Int, Int>.new()
  for who in all_three { bans.add(who, [2]) }
  bans.lift(lifted, [2])
  for who in all_three { expect bans.has(who, 2) == (who != lifted) }
}

test "a key is forgotten along with its last mark" {
  who = each(all_three)
  var bans = Bans<Int, Int>.new()
  bans.add(who, [])
  expect bans == Bans.new()

  bans.add(who, [2, 7])
  bans.lift(who, [7, 2])
  expect bans == Bans.new()
}
