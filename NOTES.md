# Notes

## Open questions
- **May the same two keys be paired more than once?** Taken as yes. A teacher meets a class several times a week, and the spec promises that an insertion succeeds whenever each side has a free slot. So each pair has an id of its own.
- **Which chains are tried?** Taken as all of them: for each slot that's free on the left and each that's free on the right, the chain from either key. An insertion swaps only one chain, so with pins it can be refused although a larger reshuffle would have made room.
- **Does an emptied slot stay closed?** Taken as no. A later insertion may use it.

## Rules that must always hold
1. Nobody is in two places at once: no key appears twice in one slot, and both sides see the same pairs.
2. With nothing pinned, a pair can be added whenever each of its keys has some free slot.
3. A pinned pair never moves.
4. Every move is reported, and no pair is lost or given another partner.
5. No more pairs move than have to: the shortest usable chain is the one that's swapped.
6. A refusal changes nothing.
7. A slot that's reported as emptied has no pair in it.
