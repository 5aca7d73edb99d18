// Builds one morning's timetable. Teachers are on the left, classes on the right, and each period
// is a slot.
import pairslots { Move, PairSlots }

type Timetable = PairSlots<Text, Text>

const teachers = ["Ann", "Bo", "Cy"]
const periods = ["9:00", "10:00", "11:00"]

fn print_timetable(lessons: Timetable) {
  var heading = "   "
  for period in periods { heading.add(period.pad_start(7)) }
  Console.print(heading)

  for teacher in teachers {
    var line = teacher.pad_end(3)
    for slot in 0..lessons.slot_count {
      line.add((lessons.right_of(teacher, slot) else "-").pad_start(7))
    }

    Console.print(line)
  }
}

fn print_moves(lessons: Timetable, moves: [Move]) {
  for move in moves {
    lesson = lessons.get(move.id) else panic("a pair that has just moved is in the table")
    Console.print(
      "  {lesson.left} and {lesson.right} move from {periods[move.from]} to {periods[move.to]}"
    )
  }
}

fn schedule(edit lessons: Timetable, teacher: Str, class: Str) {
  added = lessons.add(teacher, class) catch reason {
    Console.print("{teacher} can't meet {class}: {reason}")
    return
  }

  Console.print("{teacher} meets {class} at {periods[added.slot]}")
  print_moves(lessons, added.moves)
}

fn free_period(edit lessons: Timetable, slot: Int) {
  moves = lessons.empty_slot(slot) catch reason {
    Console.print("{periods[slot]} can't be freed: {reason}")
    return
  }

  Console.print("{periods[slot]} is freed")
  print_moves(lessons, moves)
}

fn take_time_off(edit lessons: Timetable, teacher: Str, slot: Int) {
  moves = lessons.mark_left_away(teacher, [slot]) catch reason {
    Console.print("{teacher} can't be away at {periods[slot]}: {reason}")
    return
  }

  Console.print("{teacher} is away at {periods[slot]}")
  print_moves(lessons, moves)
}

fn trade_periods(edit lessons: Timetable, a: Int, b: Int) {
  moves = lessons.trade_slots(a, b) catch reason {
    Console.print("{periods[a]} and {periods[b]} can't change places: {reason}")
    return
  }

  Console.print("{periods[a]} and {periods[b]} change places")
  print_moves(lessons, moves)
}

fn main() {
  var lessons = Timetable.new(periods.size)
  swimming = lessons.add_at("Ann", "7A", 0)
  lessons.pin(swimming)
  Console.print("Ann meets 7A at {periods[0]}, which is pinned")

  for (teacher, class) in [("Bo", "7B"), ("Bo", "7C"), ("Cy", "7A"), ("Ann", "7C")] {
    schedule(edit lessons, teacher, class)
  }

  print_timetable(lessons)

  // Ann is only free at 10:00, and 7C only at 9:00. After that, Ann's morning is full.
  schedule(edit lessons, "Ann", "7C")
  schedule(edit lessons, "Ann", "7B")
  print_timetable(lessons)

  free_period(edit lessons, 0)
  free_period(edit lessons, 2)
  if lessons.id_by_left("Ann", 1) is some(id) and lessons.remove(id) is some(lesson) {
    Console.print("{lesson.left} no longer meets {lesson.right} at {periods[lesson.slot]}")
  }

  free_period(edit lessons, 2)
  print_timetable(lessons)

  // A period that's only freed can fill again, but a closed one can't.
  moves = lessons.close_slots([2])
  Console.print("{periods[2]} is closed")
  print_moves(lessons, moves)
  take_time_off(edit lessons, "Bo", 0)
  lessons.reopen_slots([2])
  Console.print("{periods[2]} is reopened")
  take_time_off(edit lessons, "Bo", 0)

  trade_periods(edit lessons, 0, 2)
  trade_periods(edit lessons, 1, 2)
}
