# pairslots

A Stet package that keeps pairs of a left key and a right key in numbered slots, with no key in one slot twice. Teachers meet classes in periods, say, or senders reach receivers in time slots.

If a new pair's keys have no free slot in common, the table makes one. It swaps two slots along the shortest chain of unpinned pairs that will do, and tells you what moved.

Add it to your project with `stet add PATH/TO/THIS/FOLDER school/pairslots`, using any scope in place of `school`.

```stet
import school/pairslots { PairSlots }

fn main() {
  var lessons = PairSlots<Text, Text>.new(2)  // The slots are 0 and 1.
  swimming = lessons.add_at("Ann", "7A", 0)
  lessons.pin(swimming)
  _ = lessons.add_at("Bo", "7B", 1)

  // Ann is only free in slot 1, and 7B only in slot 0.
  added = lessons.add("Ann", "7B") catch reason {
    Console.print("no room: {reason}")
    return
  }

  for move in added.moves {
    if lessons.get(move.id) is some(pair) {
      Console.print("{pair.left} and {pair.right} moved from {move.from} to {move.to}")
    }
  }

  Console.print("7B has {lessons.left_of("7B", added.slot) else "nobody"} in {added.slot}")
}
```
```text
Bo and 7B moved from 1 to 0
7B has Ann in 1
```

demo/main.stet builds a small timetable, and frees a period. Build it with `stet build demo/main.stet -o tmp/demo`.

## Calls
A key can be anything that a Map's key can, if it owns its data and can be copied. The same two keys may be paired several times, so each pair has a `PairId`, which it keeps when it moves. Use an id only with the table that gave it out, since in another table it may name some other pair. Once a table is copied, the two give out the same new ids.

| Call | What it does | It fails with |
|-|-|-|
| `add(left, right)` | Uses the lowest slot that's free for both, or else swaps a chain. Returns the new `id`, its `slot` and the `moves`. | `left_is_full`, `right_is_full`, `chains_are_pinned` |
| `add_at(left, right, slot)` | Uses that slot, moves nothing, and returns the id. | `no_such_slot`, `left_is_busy(id)`, `right_is_busy(id)` |
| `remove(id)` | Takes the pair out and returns it, if it's there. | |
| `pin(id)`, `unpin(id)` | Says whether the pair has to stay in its slot. | `NoSuchPair` |
| `empty_slot(slot)` | Moves every pair out of the slot, oldest first, or none. Returns the moves. The slot stays open, so emptying another may fill it again. | `no_such_slot`, `pinned(id)`, `stuck(id, reason)` |
| `right_of(left, slot)`, `left_of(right, slot)` | Returns a key's partner in a slot, if it has one. | |
| `id_by_left(left, slot)`, `id_by_right(right, slot)` | Returns that pair's id. | |
| `get(id)` | Returns the pair's `left`, `right`, `slot` and `is_pinned`, if it's there. | |
| `ids()`, `ids_in(slot)` | Lists the pairs, oldest first. | |
| `size()`, `slot_count` | The number of pairs, and of slots. | |

A `Move` has an `id`, a `from` and a `to`. The moves of one call happen at once, and name each pair at most once. If you mirror them somewhere else, take all those pairs out before you put any back.

`add` tries every chain that starts at either key and swaps one free slot of each, but it only ever swaps one chain. So with pins, it and `empty_slot` may refuse where a larger reshuffle would have worked.

## What's proved
A chain is usable if it has no pinned pair.

**Every call**
- No key is in one slot twice, and a lookup from either side finds just the pairs that are there.
- A pinned pair never moves. No pair is lost or changes partners, whatever is done to the others.
- The moves that are returned are exactly the pairs that changed slots, each with its old slot and its new one.
- A call that's refused leaves every pair as it was, and adds none. It gives the reason that NOTES.md and the table above call for.
- A table gives out no id twice. `ids` and `ids_in` list each of their pairs once, oldest first.
- `add` and `empty_slot` always finish, and don't panic, unless memory or a table's 2^63 ids run out.

**Adding a pair**
- With nothing pinned, `add` succeeds exactly when each key has some free slot. With or without pins, it succeeds exactly when a slot is free for both keys or some chain is usable.
- If a slot is free for both keys, it takes the lowest, and nothing moves.
- Otherwise it swaps two slots along one whole chain, and nothing else moves. That's the shortest usable chain, with ties broken as NOTES.md says. These rules allow only one answer.
- A pair only moves if one of its keys then meets someone in the slot that it left.

**Emptying a slot**
- When `empty_slot` succeeds, the slot is empty. The table is the one that comes of moving its pairs out one at a time, oldest first, each to where `add` would put a new pair of its keys. Nothing else moves.
- It's only refused if there's no such slot, a pair in it is pinned, or the pair that it names has no usable chain once the older ones have left.
- With nothing pinned, it succeeds exactly when the slot exists and each key in it has some free slot.
- Whatever is pinned elsewhere, an unpinned pair that's alone in its slot can leave if another pair of its keys could be added. If every pair in a slot is unpinned and has a slot that's free for both its keys, they all leave, and no other pair moves.

**Where the proofs stop.** The code is generic, and the proofs are checked with Int and Text keys. They rest on the definitions of a chain and of the best one in terms.stet. They don't say that the fewest pairs move, which isn't so: a reshuffle that isn't one chain can move fewer.

## What's only tested
- That terms.stet means by a chain what the spec does. tests/model.tests works out the slot, the moves or the refusal of each call on a plain list, which finds chains by flood fill, and the package has to agree.
- That `add` doesn't follow a long chain when a short one will do, that it stays quick when a few keys have thousands of free slots, and that a key's index is freed with its last pair. The other costs below are only measured.
- The order in which `empty_slot` lists its moves, and the words of some of the failures, by examples.

## Speed
Memory grows with the pairs, and not with the number of slots. Lookups, `add_at`, `remove` and pins take constant time on average. `ids`, `ids_in` and `empty_slot` look at every pair.

`add` takes time in proportion to the pairs that its two keys have. If it needs a chain, there are two for each combination of their free slots. It follows them together for as long as they meet the same keys, and none much further than the shortest usable one goes. So it's slowest when there are very many chains, all long and all different. Chains get long as a table fills up, so a spare slot helps.

These times are from bench/main.stet, with Int keys, over several runs on a noisy machine. It peaks at about 300 MB.

| Work | Time |
|-|-|
| Adding a million random pairs that fill every key's 40 slots | 12 to 20 s |
| The same pairs with 41 slots | 2 to 3 s |
| Emptying the busiest of those 41 slots | 13 to 22 s |
| Adding a million random pairs that fill every key's 1,000 slots | 14 to 18 s |
| Five senders that each reach five receivers 2,000 times, in order, in 10,000 slots | about 3 s |
| Pairing one key with 20,000 others. Twice as many take four times as long | about 1 s |
| One refusal, with two million pinned chains | under 0.1 s |
