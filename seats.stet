// An index of one side of the pairs. A seat is a key and a slot, and holds at most one value.

// Only the seats that are taken use memory, so neither a large number of slots nor a steady
// turnover of keys costs anything.
pub type Seats<K: Key + Copy + Owned, V: Plain> { rows: Map<K, Map<Int, V>> }

pub fn Seats.new() -> Seats<K, V> {
  claim every key: K, slot: Int { result.get(key, slot) is none }

  Seats { rows: Map() }
}

// The number of keys that have a seat.
pub fn Seats.key_count(self) -> Size { @rows.size }

pub fn Seats.get(self, key: K, slot: Int) -> V? {
  claim never allocates

  row = try @rows.get(key)
  value = try row.get(slot)
  value
}

// The seats that a key has taken, by slot.
pub fn Seats.row(self, key: K) -> read Map<Int, V>? {
  from self

  @rows.get(key)
}

pub fn Seats.put(edit self, key: K, slot: Int, value: V) {
  claim every any_key: K, any_slot: Int {
    @get(any_key, any_slot)
      == if any_key == key and any_slot == slot {
        some(value)
      } else {
        (old self).get(any_key, any_slot)
      }
  }

  @rows.get_or_insert(key, Map())[slot] = value
}

pub fn Seats.clear(edit self, key: K, slot: Int) {
  claim every any_key: K, any_slot: Int {
    @get(any_key, any_slot)
      == if any_key == key and any_slot == slot { none } else { (old self).get(any_key, any_slot) }
  }

  edit row = @rows.get(key) else return
  row.swap_remove(slot)
  if row.is_empty() { @rows.swap_remove(key) }
}
