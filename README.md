# pairslots

This Stet package builds timetables in which nobody is in two places at once. Teachers meet classes in periods, say, or senders reach receivers in time slots.

You make a table with some numbered slots, and add pairs to it. Each pair has a left key, such as a teacher, and a right key, such as a class. The table gives the pair a slot in which neither key has another pair. If there's no such slot, it moves other pairs to make one, and tells you what moved. You can also pin a pair so that it never moves, mark a key as away in some slots, empty or close a slot, and have two slots trade all their pairs.

## Getting started
Add the package to your project with `stet add PATH/TO/THIS/FOLDER school/pairslots`, using any scope in place of `school`. Your program is then built and released as any other is.

This program adds a lesson that only fits once another has moved. Save it as src/main.stet, and run it with `stet run src/main.stet`.

```stet
import school/pairslots { PairSlots }

fn main() {
  var lessons = PairSlots<Text, Text>.new(2)  // The slots are 0 and 1.
  swimming = lessons.add_at("Ann", "7A", 0)
  lessons.pin(swimming)
  _ = lessons.add_at("Bo", "7B", 1)

  // Ann is only free in slot 1, and 7B only in slot 0.
  added = lessons.add("Ann", "7B") catch reason {
    Console.print("no room: {reason}")
    return
  }

  for move in added.moves {
    if lessons.get(move.id) is some(pair) {
      Console.print("{pair.left} and {pair.right} moved from {move.from} to {move.to}")
    }
  }

  Console.print("7B has {lessons.left_of("7B", added.slot) else "nobody"} in {added.slot}")
}
```
```text
Bo and 7B moved from 1 to 0
7B has Ann in 1
```

For a longer example, demo/main.stet builds a small timetable, empties and closes a period, gives a teacher time off, and trades two periods. Run it from this folder with `stet run demo/main.stet`.

## How a pair gets its slot
A slot is *open* unless you've closed it. It's *free* for a key if it's open, and the key has no pair there and isn't away. A key with no free slot is *full*, and can't be given another pair.

A new pair takes the lowest slot that's free for both its keys. If there's none, the table takes one free slot of each key, and moves some pairs between those two slots. It starts with the pair that's in the way of either key, which goes to the other slot. If a pair is in that one's way, it changes slots too, and so on. Those pairs are a *chain*, and moving them is called *swapping* it. In the example above, the chain is just the pair Bo–7B.

A chain is *usable* if it has no pinned pair, and would put no pair where one of its keys is away. That goes for the new pair too, so a slot where a key is away can't be freed for it. The table swaps the shortest usable chain. If there's none, it refuses the new pair and changes nothing. With nothing pinned and nobody away, a pair is only refused if one of its keys is full.

## Calls
`PairSlots<Left, Right>.new(slot_count)` makes an empty table, whose slots are numbered from 0. A key can be anything that a Map's key can, if it owns its data and can be copied. The same two keys may be paired several times, so each pair has a `PairId`, which it keeps when it moves.

| Call | What it does | It fails with |
|-|-|-|
| `add(left, right)` | Uses the lowest slot that's free for both, or else swaps a chain. Returns the new `id`, its `slot` and the `moves`. | `left_is_full`, `right_is_full`, `chains_are_pinned`, `keys_are_away` |
| `add_at(left, right, slot)` | Uses that slot, moves nothing, and returns the id. | `no_such_slot`, `slot_is_closed`, `left_is_busy(id)`, `left_is_away`, `right_is_busy(id)`, `right_is_away` |
| `remove(id)` | Takes the pair out and returns it, if it's there. | |
| `pin(id)`, `unpin(id)` | Says whether the pair has to stay in its slot. | `NoSuchPair` |
| `empty_slot(slot)` | Moves every pair out of the slot, oldest first, or none. Returns the moves. It doesn't close the slot, so emptying another may fill it again. | `no_such_slot`, `pinned(id)`, `stuck(id, reason)` |
| `trade_slots(a, b)` | Sends every pair in each slot to the other, or none. Returns the moves, oldest pair first. Marks and closed slots stay as they are. | `no_such_slot`, `pinned(id)`, `slot_is_closed(id)`, `left_is_away(id)`, `right_is_away(id)` |
| `close_slots(slots)` | Keeps every pair out of these slots. Those that are there are all taken out, and put back oldest first where `add` would put them, or else nothing changes. Returns the moves. | The same as `empty_slot` |
| `mark_left_away(left, slots)`, `mark_right_away(right, slots)` | Keeps one key out of these slots, and moves its pairs as `close_slots` would. The key needn't have any. | The same as `empty_slot` |
| `reopen_slots(slots)`, `lift_left_marks(left, slots)`, `lift_right_marks(right, slots)` | Lets pairs in again, and moves nothing. | `NoSuchSlot` |
| `closed_slots()`, `left_marks(left)`, `right_marks(right)` | Lists the slots that are closed, or where a key is away, lowest first. | |
| `right_of(left, slot)`, `left_of(right, slot)` | Returns a key's partner in a slot, if it has one. | |
| `id_by_left(left, slot)`, `id_by_right(right, slot)` | Returns that pair's id. | |
| `get(id)` | Returns the pair's `left`, `right`, `slot` and `is_pinned`, if it's there. | |
| `ids()`, `ids_in(slot)` | Lists the pairs, oldest first. | |
| `size()`, `slot_count` | Gives the number of pairs, and of slots. | |

A `Move` has an `id`, a `from` and a `to`. The moves of one call happen at once, and name each pair at most once, with its first slot and its last. A pair that moves and comes back isn't reported. If you mirror the moves somewhere else, take all those pairs out before you put any back.

## Limits
- **Ids aren't tied to their table.** Use an id only with the table that gave it out, since in another it may name some other pair. Once a table is copied, the two give out the same new ids.
- **One chain is swapped for each pair that's placed.** Every chain is tried that starts at either key and swaps one free slot of each. But with pins or marks, adding, emptying, marking and closing may refuse where a larger reshuffle, or another order, would have worked.
- **Marking or closing several slots at once may be refused where one at a time succeeds, and the other way round.** Take three slots, Ann–7A in 0, Cy–7A in 1 and Bo–7A in 2. If Bo is away in 0, marking Ann away in `[0, 1]` is refused, but marking her in `[0]` and then in `[1]` succeeds. If Bo is away in 1 instead, it's the reverse.
- **One key with 100,000 pairs may be slow.** Giving one key 20,000 pairs by `add` takes a second, and 200,000 takes two or three minutes. A run of its marks, or of closed slots, costs no more than some dozens of pairs, however long it is, but scattered ones each count as a pair does. `add_at` has no such cost.
- **A pair that needs a chain costs a look at every free slot of its keys.** So if one key is away for 100,000 slots in which the other is free, and they have no free slot in common, each such `add` takes milliseconds.
- **If your program has a claim of its own, its release takes about a minute.** Stet then proves much of this package again, for your keys. No kind of key is known to fail. A program with no claims releases in seconds.
- **A program that says `must not panic` can't add pairs,** since that panics once a table's 2^63 ids run out. `must only panic explicitly` is no problem.

## Which reason a refusal gives
If neither key is full and no chain is usable, the reason is `chains_are_pinned` if unpinning everything would give the pair a place, and otherwise `keys_are_away`.

When emptying, marking or closing finds no place for a pair, that pair is *stuck*. The reason is judged on the table as it then stands, with the older pairs where the pins made them go. So a call that's refused because keys are away might succeed with nothing pinned, and one that's refused because of pins might still be refused.

A whole trade is refused if it would move a pinned pair, or put a pair in a closed slot or where one of its keys is away. It names the oldest pinned pair, or else the oldest that's kept out. It makes no difference which slot is named first. Either or both may be empty, and trading a slot with itself moves nothing.

NOTES.md has the finer points, such as which reason comes first when there are several.

## What's proved
Stet's prover has shown that these rules hold for every table, however large. `stet prove --thorough` checks them again.

**Every call**
- No key is in one slot twice, and a lookup from either side finds just the pairs that are there.
- No pair is in a closed slot, or where one of its keys is away. A mark lasts until it's lifted, and a slot stays closed until it's reopened.
- A pinned pair never moves. No pair is lost or changes partners, whatever is done to the others.
- The moves that are returned are exactly the pairs that changed slots, each with its old slot and its new one.
- A call that's refused leaves the pairs, marks and closed slots just as they were. It gives the reason that this page and NOTES.md call for.
- A table gives out no id twice, but a copy of it can give out the same ones (see Limits).
- `ids` and `ids_in` list each of their pairs once, oldest first.
- Adding with `add`, emptying, trading, marking and closing always finish, and don't panic, unless memory or a table's 2^63 ids run out.

**Adding a pair**
- With nothing pinned and nobody away, `add` succeeds exactly when each key has some free slot. In any table, it succeeds exactly when a slot is free for both keys or some chain is usable.
- It fails with `chains_are_pinned` exactly when it's refused and the same table with nothing pinned would take the pair.
- If a slot is free for both keys, it takes the lowest, and nothing moves.
- Otherwise it swaps two slots along one whole chain, and nothing else moves. That's the shortest usable chain, with ties broken as NOTES.md says. These rules allow only one answer.
- No pair is moved for nothing: afterwards, one of its keys has another pair in the slot that it left.

**Emptying a slot**
- When `empty_slot` succeeds, the slot is empty. Its pairs leave one at a time, oldest first, each to where `add` would put a new pair of its keys. Pairs in other slots can move too, but only in the chains that `add` would swap for them.
- It's only refused if there's no such slot, a pair in it is pinned, or the pair that it names has no usable chain once the older ones have left.
- With nothing pinned and nobody away, it succeeds exactly when the slot exists and each key in it has some free slot.
- Whatever is pinned elsewhere, an unpinned pair that's alone in its slot can leave if another pair of its keys could be added. If every pair in a slot is unpinned and has a slot that's free for both its keys, they all leave, and no other pair moves.

**Trading two slots**
- When `trade_slots` succeeds, every pair of each slot is in the other, with its id and its keys. No pair in any other slot moves, and no mark or closed slot changes. Every pair that moved is reported, oldest first.
- It succeeds exactly when both slots exist, and no pair that would move is pinned or would land in a closed slot or where one of its keys is away.
- Right after a trade, trading the same two slots again, named in either order, succeeds and puts every pair back where it was.

**Marking and closing**
- When a call succeeds, just the marks that were asked for are made, or just those slots are closed. The pairs in the way are all taken out, and put back oldest first with their ids, each where `add` would put a new pair of its keys. Other pairs can move too, but only in the chains that `add` would swap for them.
- It's only refused if a slot doesn't exist, a pair in the way is pinned, or the pair that it names has no usable chain once the older ones are back.
- With nothing pinned and nobody away, closing existing slots succeeds exactly when no key has more pairs than there would be open slots.
- Lifting and reopening succeed exactly when all the slots exist. They change just what was asked, and move nothing.
- The lists of marks and of closed slots have each of their slots once, lowest first.

**Where the proofs stop.** They cover Int and Text keys. Other keys run the same code, but aren't proved here. The proofs rest on the definitions of a chain and of the best one in terms.stet, and say nothing of other reshuffles. One of those may move fewer pairs, or, with pins or marks, find room for a pair that was refused. How long a call takes isn't proved.

## What's only tested
`stet test --thorough --scripts` checks these on examples and on generated inputs.
- The chains that the proofs speak of are the ones that the spec means. The model in tests/model works out the slot, the moves or the refusal of each call on a plain list, finding chains by flood fill, and the package has to agree.
- Large tables stay quick, in the cases that tests/speed tries. `add` doesn't follow a long chain when a short one will do, and copes with a few keys that have thousands of free slots. Marking a key doesn't look at the whole table, and long runs of marks and closed slots don't slow down the search for a free slot. A pair is soon refused when no key that its chains come to is free, and a trade of 200,000 pairs is quick. The other costs below are only measured.
- A key's index is freed with its last pair or mark.
- A program that imports the package can be released, and then answers as its plain build does. test/importers.sh tries the example above, each call, and numbers, texts, records, variants and tuples as keys on either side. slow/importers_with_claims.sh tries the calls and keys in programs with claims of their own. It takes up to ten minutes and `stet test` doesn't run it, so run it after changing the code or a proof.
- Examples check the order in which emptying, marking and closing list their moves, and the words of most refusals.

## Speed
Memory grows with the pairs, marks and closed slots, and not with the number of slots. Lookups, `add_at`, `remove` and pins take constant time on average. `ids`, `ids_in`, `empty_slot` and `close_slots` look at every pair. Emptying, marking and closing also cost an `add` for each pair that has to leave. `trade_slots` looks at every pair once, and then sorts, checks and moves just those in its two slots.

`add` takes time in proportion to the pairs that its two keys have, and to the runs of marks and of closed slots that it passes. If it needs a chain, it lists their free slots, and there are two chains for each combination of those. It follows them together for as long as they meet the same keys, and none much further than the shortest usable one goes. So it's slowest when there are very many chains, all long and all different. Chains get long as a table fills up, so a spare slot helps. If anyone is away, it also visits the keys that the chains could come to, and refuses the pair early if none of them is free to end one. Any other refusal then takes a second search, to find out whether pins are the reason.

These times are for Int keys, over several runs on a noisy machine. To measure them on yours, run `stet build bench/main.stet -o tmp/bench` and then `tmp/bench`, which uses about 300 MB at its peak.

| Work | Time |
|-|-|
| Adding a million random pairs that fill every key's 40 slots | 12 to 20 s |
| The same pairs with 41 slots | 2 to 3 s |
| Emptying the busiest of those 41 slots | 13 to 22 s |
| Adding a million random pairs that fill every key's 1,000 slots | 8 to 18 s |
| Five senders that each reach five receivers 2,000 times, in order, in 10,000 slots | 3 to 7 s |
| Pairing one key with 20,000 others. Twice as many take four times as long | about 1 s |
| One refusal, with two million pinned chains | under 0.1 s |
| Adding a million random pairs to 48 slots, with 40 for each key and each key away in up to four | 2 to 3 s |
| Marking each of those 25,000 left keys away in one more, or closing the busiest slot | under 0.5 s |
| Closing the lowest 50,000 slots, with a pair in each | under 0.1 s |
| Adding 500,000 pairs above 200,000 closed slots | about 0.2 s |
| Closing 100,000 slots one by one above a pinned pair, with an `add` after each | about 0.1 s |
| Adding 100,000 pairs on both sides of 86,400 closed slots | about 0.1 s |
| Pairing one key with 20,000 others, when it's away in the first 86,400 slots | 1 to 2 s |
| Filling 1,124 slots with 64 keys a side that are each away in 100, with 2,071 refusals | 16 to 25 s |
| Trading two slots among a million pairs, when 2,000 of them move | about 0.01 s |
| The same when all of them move | about 0.5 s |
