# Notes

## Open questions
- **May the same two keys be paired more than once?** Taken as yes. A teacher meets a class several times a week, and the spec promises that an insertion succeeds whenever each side has a free slot. So each pair has an id of its own.
- **Which chains are tried?** Taken as all of them: for each slot that's free on the left and each that's free on the right, the chain from either key. An insertion swaps only one chain, so with pins it can be refused although a larger reshuffle would have made room.
- **Does an emptied slot stay closed?** Taken as no. A later insertion may use it.

## Rules that must always hold
1. Nobody is in two places at once: no key appears twice in one slot, and both sides see the same pairs.
2. With nothing pinned, a pair can be added whenever each of its keys has some free slot.
3. A pinned pair never moves.
4. Every move is reported, and no pair is lost or given another partner.
5. No more pairs move than have to: the shortest usable chain is the one that's swapped.
6. A refusal changes nothing.
7. A slot that's reported as emptied has no pair in it.

## Other rules
- Of equally short chains, the one with the left key's lowest free slot wins, then the one with the right key's lowest, and then the one that starts at the right key.
- If both keys are full, the refusal names the left one. So does a clash on both sides.
- A pin only stops a pair from moving. It can still be removed, and pinning or unpinning twice is no error.
- A lookup in a slot that doesn't exist finds nothing. A table may have no slots, and then refuses every pair.
- Emptying a slot tries its pairs once each, oldest first, and stops at the first that can't leave. With pins, another order might have succeeded.
- A pair that moves and comes back while a slot is emptied isn't reported.
