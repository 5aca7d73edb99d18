#!/bin/bash
# Releases programs that import the package, each as a user would in a project of their own. The
# package's own gate and release can pass when theirs don't.
source test/support/importer.sh

awk '/^```/ { inside = ($0 == "```stet"); next } inside' "$package/README.md" | ship "README.md's example"
printed "Bo and 7B moved from 1 to 0" "7B has Ann in 1"

ship "A program that looks up and trades" <<'END'
import school/pairslots { PairSlots }

fn main() {
  var lessons = PairSlots<Text, Text>.new(2)
  _ = lessons.add_at("Ann", "7A", 0)
  Console.print(lessons.right_of("Ann", 0) else "nobody")
  for move in lessons.trade_slots(0, 1) { Console.print("{move.from} to {move.to}") }
  Console.print(lessons.right_of("Ann", 0) else "nobody")
  Console.print(lessons.left_of("7A", 1) else "nobody")
}
END
printed "7A" "0 to 1" "nobody" "Ann"

ship "A program with records and variants as keys" <<'END'
import school/pairslots { Move, PairSlots }

data Teacher { name: Text, number: Int }
type Class = form(Int, Text) | choir

fn show(moves: [Move]) {
  for move in moves { Console.print("{move.from} to {move.to}") }
}

fn main() {
  ann = Teacher { name: "Ann", number: 1 }
  class = Class.form(7, "A")
  var lessons = PairSlots<Teacher, Class>.new(4)
  Console.print("{lessons.add(ann, class).slot}")
  show(lessons.empty_slot(0))
  show(lessons.close_slots([1]))
  show(lessons.mark_left_away(ann, [0]))
  show(lessons.mark_right_away(class, [2]))
}
END
printed "0" "0 to 1" "1 to 0" "0 to 2" "2 to 3"

for call in "${calls[@]}"; do
  program "${keys[1]}" "${keys[0]}" "$call" | ship "A program that only calls $call"
done

for at in "${!keys[@]}"; do
  ship_all_calls "${keys[at]}" "${keys[at]}"
  ship_all_calls "${keys[at]}" "${keys[at - 1]}"
done
