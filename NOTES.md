# Notes

## Open questions
None.

## Rules that must always hold
A slot is *free* for a key if it's open, and the key has no pair there and isn't away. A key with no free slot is *full*. A chain is *usable* if it has no pinned pair, and would put no pair where one of its keys is away. A slot where a key is away can't be freed for it.

1. Nobody is in two places at once: no key appears twice in one slot, and both sides see the same pairs.
2. With nothing pinned and nobody away, a pair can be added whenever each of its keys has some free slot.
3. A pinned pair never moves.
4. Every move is reported, and no pair is lost or given another partner.
5. Except in a trade, pairs only move by the shortest usable chain. Some other reshuffle might move fewer.
   - Adding a pair moves nothing if a slot is free for both keys. Otherwise it swaps two slots along that one chain, and nothing else moves.
   - Emptying a slot takes its pairs once each, oldest first. Each goes where a new pair of its keys would go, in the table as the earlier ones left it, and nothing else moves.
   - Marking and closing make all their marks or close all their slots, and take out every pair that has to leave. Those go back oldest first, with their own ids, each where a new pair of its keys would go in the table as it then stands. Nothing else moves.
   - Lifting marks and reopening slots move nothing.
6. A refusal changes no pair, mark or closed slot.
7. A slot that's reported as emptied has no pair in it. Emptying neither closes nor reopens it.
8. Every chain is tried: for each slot that's free on the left and each that's free on the right, the chain from either key. A pair is refused, or is stuck, only if none is usable. With pins or marks, a larger reshuffle might still have made room.
9. The same two keys may be paired more than once. Each pair has an id of its own, which is never given out again.
10. No pair is ever in a closed slot, or where one of its keys is away.
11. With nothing pinned and nobody away, closing existing slots succeeds exactly when no key has more pairs than there would be open slots.
12. A trade sends every pair in each of its two slots to the other, all at once, with its id and its keys. It moves no pair in any other slot, reports every pair that it moves, and changes no mark or closed slot.
13. Right after a trade, trading the same two slots again puts every pair back where it was.
14. A program that imports the package can be released, and then answers as its plain build does.

## Other rules
- Of equally short chains, the one with the left key's lowest free slot wins, then the one with the right key's lowest, and then the one that starts at the right key.
- If both keys are full, the refusal names the left one.
- If neither key is full and no chain is usable, the reason is pins only if unpinning everything would give the pair a place. Otherwise it's that keys are away. For a pair that's stuck partway through a call, that's judged on the table as it then stands.
- The refusal of a full key says that it "has no free slot".
- At a chosen slot, the reasons come in this order: there's no such slot, it's closed, the left key is busy or away, the right key is busy or away.
- A pin only stops a pair from moving. It can still be removed, and pinning or unpinning twice is no error.
- A lookup in a slot that doesn't exist finds nothing. A table may have no slots, and then refuses every pair.
- In a list of slots to mark, lift, close or reopen, one that doesn't exist refuses the whole call, before any other reason. Repeats, an empty list and asking for what's already so are no error.
- A key needs no pairs to be marked, and can be marked in a closed slot. Its marks outlast its pairs, and any closing or reopening. No count, list or lookup of pairs shows them.
- If a pair that has to leave is pinned, emptying, marking and closing are refused before any pair is tried, and the refusal names the oldest such pair.
- Those three calls stop at the first pair that has no place, and name it. With pins or marks, another order might have succeeded.
- They report each pair that ends in another slot once, with its first slot and its last. A pair that moves and comes back isn't reported.
- When a key is marked away, the slot that its pair left is free for the partner.
- Emptying a closed slot succeeds with no moves.
- A trade reports its moves oldest pair first. Its moves, or its refusal, are the same whichever slot is named first. It costs one look at every pair, and its moves.
- One pair that can't go refuses a whole trade. A pinned pair doesn't travel with its slot.
- A trade is refused first for a slot that doesn't exist, then for the oldest pinned pair in either slot, and then for the oldest pair that can't be in the other slot. For that pair, a closed slot comes first, then its left key being away, and then its right.
- A trade that has no pair to move succeeds if its slots exist. So any slot can be traded with itself, even with pinned pairs, and a closed slot can be traded with an empty one.
