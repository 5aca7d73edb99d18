// Makes random tables in the shapes that generated steps seldom reach.
import random
import ./run { Run }

// Fills a table at random, and leaves each key a slot to spare, so that most slots can be emptied
// but few without chains. Some pairs are removed, so that they aren't stored in order of age.
pub fn tight_run(slot_count: Size, key_count: Int, pin_count: Int, edit rng: random.Rng) -> Run {
  var run = Run.new(slot_count, key_count)
  for _ in 0..10 * slot_count * key_count {
    left = rng.below(key_count)
    right = rng.below(key_count)
    if run.model.rows.count(row => row.left == left) < slot_count - 1
        and run.model.rows.count(row => row.right == right) < slot_count - 1 {
      run.add_at(left, right, rng.below(slot_count))
    }

    if rng.below(100) == 0 { run.remove(rng.below(1000)) }
  }

  for _ in 0..pin_count { run.toggle_pin(rng.below(1000)) }
  run
}

// Each slot is nearly the one before, and lacks left key 0 or right key 0. So those keys have many
// free slots, whose chains run together for a while and then part.
pub fn run_with_many_free_slots(edit rng: random.Rng) -> Run {
  var run = Run.new(Size(4 + rng.below(7)), 6), rights = List.filled_by(6, key => key)
  rng.shuffle(edit rights)
  for slot in 0..run.model.slot_count {
    rights.swap(rng.below(6), rng.below(6))
    lacks_left = rng.below(2) == 0
    for left, right in rights {
      if (if lacks_left { left } else { right }) != 0 { run.add_at(left, right, slot) }
    }
  }

  for _ in 0..rng.below(12) { run.toggle_pin(rng.below(1000)) }
  run
}
