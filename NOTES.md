# Notes

## Open questions
The spec doesn't settle these. The first three have examples at the end of pairslots.tests.
1. Should a slot that was emptied stay empty? Today it stays open (rule 7), so emptying a second slot can fill the first again, even with one pair in three slots. A caller can't count on freeing two periods. The alternative is a call that closes a slot, or that empties several at once.
2. Should a table refuse an id from another table? Today Monday's id removes or pins one of Tuesday's pairs, with no warning. Two copies of one table also give out the same ids from then on. The alternative is a tag that the caller passes to `new`, and that each id carries. That wouldn't tell copies apart.
3. Should pins be worked around harder? Today only one chain is swapped (rule 8), so `add` can refuse where two other moves would make room, and `empty_slot` can refuse where another order would work. The alternative is a wider search, which could take very long.
4. Will one key ever have 100,000 pairs? `add` looks for the lowest common slot from slot 0, so giving one key 20,000 pairs takes a second, and 200,000 takes two minutes. `add_at` has no such cost. The alternative is to keep each key's lowest free slot, which helps unless two keys fill the low slots between them.

## Rules that must always hold
1. Nobody is in two places at once: no key appears twice in one slot, and both sides see the same pairs.
2. With nothing pinned, a pair can be added whenever each of its keys has some free slot.
3. A pinned pair never moves.
4. Every move is reported, and no pair is lost or given another partner.
5. Pairs only move by the shortest usable chain, which is one with no pinned pair in it. Some other reshuffle might move fewer.
   - Adding a pair moves nothing if a slot is free for both keys. Otherwise it swaps two slots along that one chain, and nothing else moves.
   - Emptying a slot takes its pairs once each, oldest first. Each goes where a new pair of its keys would go, in the table as the earlier ones left it, and nothing else moves.
6. A refusal changes nothing.
7. A slot that's reported as emptied has no pair in it. It stays open, and a later pair may use it.
8. Every chain is tried: for each slot that's free on the left and each that's free on the right, the chain from either key. A pair is refused, or can't leave its slot, only if none is usable. With pins, a larger reshuffle might still have made room.
9. The same two keys may be paired more than once. Each pair has an id of its own, which is never given out again.

## Other rules
- Of equally short chains, the one with the left key's lowest free slot wins, then the one with the right key's lowest, and then the one that starts at the right key.
- If both keys are full, the refusal names the left one. So does a clash on both sides.
- A pin only stops a pair from moving. It can still be removed, and pinning or unpinning twice is no error.
- A lookup in a slot that doesn't exist finds nothing. A table may have no slots, and then refuses every pair.
- A slot with pinned pairs in it is refused before any pair is tried, and the refusal names the oldest of them.
- Emptying a slot stops at the first pair that can't leave, and names it. With pins, another order might have succeeded.
- A pair that moves and comes back while a slot is emptied isn't reported.
