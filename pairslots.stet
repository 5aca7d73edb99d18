// Keeps pairs of a left key and a right key in slots, so that no key is in one slot twice.

pub module
