# Reviews

## 2027-01-09, at 37e455a
One bug, which is about time. No wrong answer, lost pair or panic was seen. Times are from `stet build`, on a noisy machine.

### Bug: with marks, a full frame takes minutes to fill
**Input.** 64 senders each reach 64 receivers 16 times, and every key is down for one run of 100 slots. Each key has just as many free slots as pairs.
```stet
var table = PairSlots<Int, Int>.new(1124)
for key in 0..64 {
  _ = table.mark_left_away(key, List.filled_by(100, i => (key * key * 37) % 1024 + i))
  _ = table.mark_right_away(key, List.filled_by(100, i => (key * key * 91 + 500) % 1024 + i))
}

for left in 0..64 {
  for right in 0..64 {
    for _ in 0..16 { _ = table.add(left, right) catch _ { continue } }
  }
}
```
**The right answer** is 63,465 pairs added and 2,071 refused with `keys_are_away`, in seconds. A plain C program that follows every chain on arrays, one at a time, gets the same slots, refusals and number of moves in 5.5 s. The package takes 0.3 s with no marks, and 1 s with these marks and 100 more slots. README.md says that some searches are slower, but its Limits don't cover this table, and it gives 2 to 3 s for a million pairs among marks.

**What it did.** It gave that answer in 6 min 43 s. The refusals took 398 s of it, and up to 0.7 s each.
- With runs of 10 marks in 1,034 slots, it takes 85 s, for 449 refusals. The C program takes 1.6 s.
- A caller who never asks again for two keys that were refused still waits 33 s, for 136 refusals.
- With the runs of marks at random places, it takes 201 s. With 16 keys a side, 200 pairs for each two, and runs of 300 in 3,500 slots, it takes 111 s.

### For the owner to decide
README.md or NOTES.md names each of these, so none is counted as a bug. Each was tried, and could hurt a user.
1. **Closed slots are only cheap below the lowest open one.** Closing 100,000 slots one by one as time passes, with an `add` at each step, takes 0.01 s. If slot 0 keeps its pairs and stays open, as it must if one is pinned, it takes 58 s. With slots 10 to 86,409 closed, adding 20 pairs for each of 5,000 keys takes 54 s. The Speed section names this cost, but Limits doesn't.
2. **Marks slow a key as pairs do.** With a receiver away in the first 86,400 slots, a day of seconds, giving it 20,000 pairs takes 33 s.
3. **An id can remove the wrong pair, with no warning.** Save a copy of a table, add Ann–7A, go back to the copy, and add Bo–7B. Removing by Ann's id then removes Bo's pair. An id from another table does the same. Going back to a copy is the natural way to undo.
4. **A pair can be refused though it fits, with nothing pinned.** Take three slots, Bo–7A in 0, Bo–7B in 1, Ann away in 1 and 2, 7A away in 2, and 7B away in 0. Adding Ann–7A is refused because keys are away. Yet Ann–7A in 0, Bo–7A in 1 and Bo–7B in 2 is allowed.
5. **One pinned pair refuses a whole trade.** That's the open question in NOTES.md. Refusing agrees with SPEC.md, and loses nothing.

### What else was tried
- About 280,000 random calls of every kind, from a project that imports the package, beside a model written in Python. The 1,500 tables had 0 to 12 slots, pins, marks, closed slots, repeated pairs, stale ids and slots as far out as an Int goes. Every slot, move, refusal and listing agreed. The order of the moves was only compared for `add` and `trade_slots`.
- The same calls with extreme Ints, empty and NUL-filled Texts, records, optionals and lists as keys, since the proofs only use Int and Text.
- The times of frames in five orders, with and without pins; closing and marking blocks of 1,000 slots; keys and slots that are multiples of large powers of two; five million adds and removals; and trades in a table that once held a million pairs. None took minutes. The slowest was 1,000 keys all meeting 1,000 in order, at 39 s.
- The README's example prints what it says, and the demo runs.

## 2027-01-09, a second look, at 289a408
Two bugs, and each stops a program that imports the package from shipping. No wrong answer, lost pair or panic was seen. The code is the same as in the review above, so its bug is still open.

Each program below is src/main.stet in a project made by `stet new app tool`, with the starter's sources and tests taken out, and the package added as README.md says. Stet was 20270105-b000e3838.

### Bug: a program that adds, empties, closes or marks can't be released
**Input.** The example at the top of README.md, unchanged, and then `stet release`.

**The right answer** is a release in out/. SPEC.md asks for "a package that other programs import", and `stet release` is how a program ships. README.md names no such limit.

**What it did.** It built nothing, and after 28 s ended with:
```text
release: FAILED: 2 claims aren't proved (deps/school.pairslots/room.stet:110, deps/school.pairslots/search.stet:88).
```
- A program with a single `add` fails in the same way with Int or Text keys, in all four combinations, and with a record as its left key.
- One that calls `empty_slot` in place of `add` fails on those two and on proofs/emptying.stet:91. With `close_slots`, `mark_left_away` or `mark_right_away`, the third is proofs/putting_back.stet:71. A copy of the demo fails on all four.
- A program that makes all those kinds of call, with a record and a variant as its keys, fails on banning.stet:78 and the two in proofs/.
- Trying again doesn't help. Nor does `--thorough`, `--fresh`, running `stet prove deps` first, or copying the package's proofs/found into the project.
- Nothing warns of it sooner. In the importing project, `stet check`, `stet prove --thorough` and `stet prove deps` pass, and `stet build` makes a program that prints the right lines. In a clone of the package, the gate passes, and so do `stet release` and `stet release demo/main.stet`.

### Bug: nor can a program that only looks up a partner, or trades slots
**Input.** This, and then `stet release`.
```stet
import school/pairslots { PairSlots }

fn main() {
  var lessons = PairSlots<Text, Text>.new(2)
  _ = lessons.add_at("Ann", "7A", 0)
  Console.print(lessons.right_of("Ann", 0) else "-")
}
```
**The right answer** is a release, as above.

**What it did.** It built nothing, and gave another kind of error within a second:
```text
deps/school.pairslots/pairslots.stet:233:3: error: unproved: This index may be out of range, and `must only panic explicitly` covers it. This is in package `school/pairslots`. Its author needs to fix it.
```
`left_of` gets that error at pairslots.stet:247, and `trade_slots` at pairslots.stet:420 and trading.stet:36. A program that makes none of the calls in these two bugs does release: one was tried with `add_at`, `get`, `remove`, pins, lifting, reopening and the listings.

### For the owner to decide
README.md's Limits say that another order might have worked, so this isn't counted as a bug. But it takes only three pairs and no pins.
1. **Marking or closing two slots at once can be refused, where one at a time succeeds.** The refusal is `stuck`, because keys are away, so a user would conclude that it can't be done.
   - Take three slots, Ann–7A in 0, Cy–7A in 1, Bo–7A in 2, and Bo away in 0. Marking Ann away in `[0, 1]` is refused. Marking her in `[0]` and then in `[1]` succeeds.
   - Take five slots, Ann–7B in 1, Ann–7A in 0, Bo–7A in 2, Ann away in 3, and 7A away in 4. Closing `[0, 1]` is refused. Closing `[0]` and then `[1]` succeeds.

### What else was tried
- Three million random tables of 3 to 5 slots, with up to three marks and no pins, to compare calls that should come to the same thing. That found the gap above. Emptying a slot and closing it always both succeeded or were both refused. Where nobody else was away, marking a key was never refused when trying every arrangement found one that fits.
- The times of 18 large jobs, with up to 800,000 pairs: closing slots until none is spare, at once and one by one; time off for every key of a nearly full frame; and removing and adding 10,000 pairs or more at a time in a full frame, with up to 90% pinned. None took over 5 s.
- Arguments that come from the table which the call edits, as in `lift_left_marks(key, left_marks(key))` and marking a key that `left_of` returned.
- The demo and the small cases above, built for JavaScript. They print what the native builds do. Three of the large jobs took 3 to 5 times as long there.
