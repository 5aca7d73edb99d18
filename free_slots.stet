// Finds the slots that are free for one key. It looks at each of the key's pairs on the way, but
// takes a run of marks or of closed slots in one step.

import ./slot_set { SlotSet }

pub data FreeSlots<V: Plain> {
  slot_count: Size,
  taken: read Map<Int, V>?,
  marks: read SlotSet?,
  closed: read SlotSet,
}

pub spec fn FreeSlots.has(self, slot: Int) -> Bool {
  0 <= slot < @slot_count and not @is_taken(slot) and not @is_banned(slot)
}

fn FreeSlots.is_taken(self, slot: Int) -> Bool { @taken is some(taken) and taken.has(slot) }

spec fn FreeSlots.is_banned(self, slot: Int) -> Bool {
  @closed.has(slot) or (@marks is some(marks) and marks.has(slot))
}

// Steps over a run of closed slots, and then one of marks. Another ban may follow those.
inline fn FreeSlots.skip_bans(self, start: Size) -> Size {
  claim result >= start and (result > start) == @is_banned(start)
  claim every slot in start..result { @is_banned(slot) }

  open = @closed.skip(start)
  if @marks is some(marks) { marks.skip(open) } else { open }
}

// The lowest that isn't below `start`.
pub fn FreeSlots.first_from(self, start: Size) -> Size? {
  claim never allocates
  claim if result is some(slot) { slot >= start and @has(slot) }
  claim every slot in start..(result else @slot_count) { not @has(slot) }

  var slot = start
  while slot < @slot_count {
    next = if @is_taken(slot) { slot + 1 } else { @skip_bans(slot) }
    if next == slot { return slot }
    slot = next
  }

  none
}

// The lowest that both keys have, and that isn't below `start`. The `require` has to be a plain
// one, or importers' releases would break, as the comment on `Bans.add` explains.
pub fn FreeSlots.first_with(self, other: FreeSlots<V>, start: Size) -> Size? {
  require other.slot_count == @slot_count
  claim never allocates
  claim if result is some(slot) { @has(slot) and other.has(slot) }
  claim every slot in start..(result else @slot_count) { not (@has(slot) and other.has(slot)) }

  var slot = start
  while slot < @slot_count {
    is_taken = @is_taken(slot) or other.is_taken(slot)
    var next = if is_taken { slot + 1 } else { @skip_bans(slot) }
    if next == slot { next = other.skip_bans(slot) }
    if next == slot { return slot }
    slot = next
  }

  none
}

// Those that aren't below `start`, in order.
pub fn FreeSlots.list_from(self, start: Size) -> List<Int> {
  claim every slot in result { @has(slot) }
  claim every slot in start..@slot_count { not @has(slot) or result.has(slot) }
  claim result.is_sorted()

  var free = List<Int>(), next = start
  while @first_from(next) is some(slot) {
    invariant free.is_sorted() and every listed in free { listed < next and @has(listed) }
    decreases @slot_count - next

    free.push(slot)
    next = slot + 1
  }

  free
}
