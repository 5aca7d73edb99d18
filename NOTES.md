# Notes
README.md says what *free*, *full*, *chain* and *usable* mean.

## Rules that must always hold
1. Nobody is in two places at once: no key appears twice in one slot, and both sides see the same pairs.
2. No pair is ever in a closed slot, or where one of its keys is away.
3. A pinned pair never moves.
4. Every move is reported, and no pair is lost or given another partner. Each pair keeps an id of its own, even beside another of the same two keys, and its table never gives that id out again.
5. A refusal changes no pair, mark or closed slot.
6. Adding a pair moves nothing if a slot is free for both keys. Otherwise it swaps the shortest usable chain, and nothing else moves. Every chain is tried, from either key and for each free slot of the left key with each of the right, and the pair is refused only if none is usable. So with nothing pinned and nobody away, a pair can be added whenever each of its keys has some free slot.
7. Emptying, marking and closing place the pairs that have to leave once each, oldest first. Each goes where rule 6 would put a new pair of its keys, in the table as it then stands, and is stuck only if that would be refused. Nothing else moves.
   - Emptying takes its pairs out one at a time, and a slot that's reported as emptied has no pair in it.
   - Marking and closing first make all their marks or close all their slots, and take out every pair that has to leave.
   - With nothing pinned and nobody away, closing existing slots succeeds exactly when no key has more pairs than there would be open slots.
8. A trade sends every pair in each of its two slots to the other, all at once, and moves no other pair. Trading the same two slots again right away puts every pair back where it was.
9. Only marking, lifting, closing and reopening change a mark or a closed slot. Lifting and reopening move nothing.
10. A program that imports the package can be released, with or without claims of its own, and then answers as its plain build does.

## Other rules
- Of equally short chains, the one with the left key's lowest free slot wins, then the one with the right key's lowest, and then the one that starts at the right key.
- If both keys are full, the refusal names the left one.
- At a chosen slot, the reasons come in this order: there's no such slot, it's closed, the left key is busy or away, the right key is busy or away.
- A pinned pair can still be removed, and pinning or unpinning twice is no error.
- A table may have no slots, and then refuses every pair.
- A lookup in a slot that doesn't exist finds nothing. Any other call that names such a slot is refused as a whole, before any other reason.
- In a list of slots to mark, lift, close or reopen, repeats are no error, and nor is an empty list or asking for what's already so.
- A key can be marked in a closed slot. Its marks outlast its pairs, and no count, list or lookup of pairs shows them.
- If a pair that has to leave is pinned, emptying, marking and closing are refused before any pair is tried, and name the oldest such pair. Otherwise they stop at the first pair that's stuck, and name that.
- When a key is marked away, the slot that its pair left is free for the partner.
- Emptying a closed slot succeeds with no moves.
- If several things keep a pair from being traded into a slot, its being closed is named first, then the left key's being away, and then the right key's.
- A trade that has no pair to move succeeds if its slots exist, even if one is closed, or a slot with pinned pairs is traded with itself.
