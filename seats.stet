// An index of one side of the pairs. A seat is a key and a slot, and holds at most one value.

// Only the seats that are taken use memory, so neither a large number of slots nor a steady
// turnover of keys costs anything.
pub type Seats<K: Key + Copy + Owned, V: Plain> { rows: Map<K, Map<Int, V>> }

pub fn Seats.new() -> Seats<K, V> {
  claim every key: K, slot: Int { result.get(key, slot) is none }

  Seats { rows: Map() }
}

pub fn Seats.is_empty(self) -> Bool { @rows.is_empty() }

pub fn Seats.get(self, key: K, slot: Int) -> V? {
  claim never allocates

  row = try @rows.get(key)
  value = try row.get(slot)
  value
}

// The lowest slot in `start..end` that's free both for `key` here and for `other_key` in `other`,
// and isn't banned.
pub fn Seats.first_free_with<K: Key + Copy + Owned, V: Plain, O: Key + Copy + Owned>(
  self,
  key: K,
  other: Seats<O, V>,
  other_key: O,
  start: Size,
  end: Size,
  is_banned: pure fn(Int) -> Bool,
) -> Int? {
  claim never allocates
  claim if result is some(slot) {
    start <= slot < end
      and @get(key, slot) is none
      and other.get(other_key, slot) is none
      and not is_banned(slot)
  }

  claim every slot in start..(result else end) {
    @get(key, slot) is not none or other.get(other_key, slot) is not none or is_banned(slot)
  }

  row = @row(key)
  other_row = other.row(other_key)
  for slot in start..end {
    if is_free(row, slot) and is_free(other_row, slot) and not is_banned(slot) { return slot }
  }

  none
}

// The slots in `start..end` that are free for a key and aren't banned, in order.
pub fn Seats.free_slots(
  self,
  key: K,
  start: Size,
  end: Size,
  is_banned: pure fn(Int) -> Bool,
) -> List<Int> {
  claim every slot in result {
    start <= slot < end and @get(key, slot) is none and not is_banned(slot)
  }

  claim every slot in start..end {
    @get(key, slot) is not none or is_banned(slot) or result.has(slot)
  }

  claim result.is_sorted()

  row = @row(key)
  var free = List<Int>()
  for slot in start..end {
    if is_free(row, slot) and not is_banned(slot) { free.push(slot) }
  }

  free
}

// The slots that a key has taken, in no particular order.
pub fn Seats.taken_slots(self, key: K) -> List<Int> {
  claim every slot: Int { result.has(slot) == (@get(key, slot) is not none) }
  claim result.all_distinct(slot => slot)

  if @row(key) is some(taken) { taken.keys() } else { [] }
}

// A name that's given `@rows.get(key)` itself holds a copy of the row.
fn Seats.row(self, key: K) -> read Map<Int, V>? {
  from self

  @rows.get(key)
}

fn is_free<V: Plain>(row: read Map<Int, V>?, slot: Int) -> Bool {
  not (row is some(taken) and taken.has(slot))
}

pub fn Seats.put(edit self, key: K, slot: Int, value: V) {
  claim every any_key: K, any_slot: Int {
    @get(any_key, any_slot)
      == if any_key == key and any_slot == slot {
        some(value)
      } else {
        (old self).get(any_key, any_slot)
      }
  }

  @rows.get_or_insert(key, Map())[slot] = value
}

pub fn Seats.clear(edit self, key: K, slot: Int) {
  claim every any_key: K, any_slot: Int {
    @get(any_key, any_slot)
      == if any_key == key and any_slot == slot { none } else { (old self).get(any_key, any_slot) }
  }

  edit row = @rows.get(key) else return
  row.swap_remove(slot)
  if row.is_empty() { @rows.swap_remove(key) }
}
