# Reviews

## 2027-01-09, at 37e455a
One bug, which is about time. No wrong answer, lost pair or panic was seen. Times are from `stet build`, on a noisy machine.

### Bug: with marks, a full frame takes minutes to fill
**Input.** 64 senders each reach 64 receivers 16 times, and every key is down for one run of 100 slots. Each key has just as many free slots as pairs.
```stet
var table = PairSlots<Int, Int>.new(1124)
for key in 0..64 {
  _ = table.mark_left_away(key, List.filled_by(100, i => (key * key * 37) % 1024 + i))
  _ = table.mark_right_away(key, List.filled_by(100, i => (key * key * 91 + 500) % 1024 + i))
}

for left in 0..64 {
  for right in 0..64 {
    for _ in 0..16 { _ = table.add(left, right) catch _ { continue } }
  }
}
```
**The right answer** is 63,465 pairs added and 2,071 refused with `keys_are_away`, in seconds. A plain C program that follows every chain on arrays, one at a time, gets the same slots, refusals and number of moves in 5.5 s. The package takes 0.3 s with no marks, and 1 s with these marks and 100 more slots. README.md says that some searches are slower, but its Limits don't cover this table, and it gives 2 to 3 s for a million pairs among marks.

**What it did.** It gave that answer in 6 min 43 s. The refusals took 398 s of it, and up to 0.7 s each.
- With runs of 10 marks in 1,034 slots, it takes 85 s, for 449 refusals. The C program takes 1.6 s.
- A caller who never asks again for two keys that were refused still waits 33 s, for 136 refusals.
- With the runs of marks at random places, it takes 201 s. With 16 keys a side, 200 pairs for each two, and runs of 300 in 3,500 slots, it takes 111 s.

### For the owner to decide
README.md or NOTES.md names each of these, so none is counted as a bug. Each was tried, and could hurt a user.
1. **Closed slots are only cheap below the lowest open one.** Closing 100,000 slots one by one as time passes, with an `add` at each step, takes 0.01 s. If slot 0 keeps its pairs and stays open, as it must if one is pinned, it takes 58 s. With slots 10 to 86,409 closed, adding 20 pairs for each of 5,000 keys takes 54 s. The Speed section names this cost, but Limits doesn't.
2. **Marks slow a key as pairs do.** With a receiver away in the first 86,400 slots, a day of seconds, giving it 20,000 pairs takes 33 s.
3. **An id can remove the wrong pair, with no warning.** Save a copy of a table, add Ann–7A, go back to the copy, and add Bo–7B. Removing by Ann's id then removes Bo's pair. An id from another table does the same. Going back to a copy is the natural way to undo.
4. **A pair can be refused though it fits, with nothing pinned.** Take three slots, Bo–7A in 0, Bo–7B in 1, Ann away in 1 and 2, 7A away in 2, and 7B away in 0. Adding Ann–7A is refused because keys are away. Yet Ann–7A in 0, Bo–7A in 1 and Bo–7B in 2 is allowed.
5. **One pinned pair refuses a whole trade.** That's the open question in NOTES.md. Refusing agrees with SPEC.md, and loses nothing.

### What else was tried
- About 280,000 random calls of every kind, from a project that imports the package, beside a model written in Python. The 1,500 tables had 0 to 12 slots, pins, marks, closed slots, repeated pairs, stale ids and slots as far out as an Int goes. Every slot, move, refusal and listing agreed. The order of the moves was only compared for `add` and `trade_slots`.
- The same calls with extreme Ints, empty and NUL-filled Texts, records, optionals and lists as keys, since the proofs only use Int and Text.
- The times of frames in five orders, with and without pins; closing and marking blocks of 1,000 slots; keys and slots that are multiples of large powers of two; five million adds and removals; and trades in a table that once held a million pairs. None took minutes. The slowest was 1,000 keys all meeting 1,000 in order, at 39 s.
- The README's example prints what it says, and the demo runs.
