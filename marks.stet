// The slots where each key of one side is away.

import ./slot_set { Slot, SlotSet }

// Only a key that has marks uses memory.
pub type Marks<K: Key + Copy + Owned> { rows: Map<K, SlotSet> }

pub fn Marks.new() -> Marks<K> {
  claim every key: K, slot: Int { not result.has(key, slot) }

  Marks { rows: Map() }
}

pub fn Marks.is_empty(self) -> Bool { @rows.is_empty() }

// With no marks, it hashes nothing.
pub fn Marks.row(self, key: K) -> read SlotSet? {
  from self

  if @is_empty() { return none }
  @rows.get(key)
}

pub fn Marks.has(self, key: K, slot: Int) -> Bool { @row(key) is some(row) and row.has(slot) }

// In no particular order.
pub fn Marks.list(self, key: K) -> List<Int> {
  claim every slot: Int { result.has(slot) == @has(key, slot) }
  claim result.all_distinct(slot => slot)

  if @row(key) is some(row) { row.list() } else { [] }
}

pub fn Marks.add(edit self, key: K, slot: Slot) {
  claim every any_key: K, any_slot: Int {
    @has(any_key, any_slot)
      == ((any_key == key and any_slot == slot) or (old self).has(any_key, any_slot))
  }

  @rows.get_or_insert(key, SlotSet.new()).add(slot)
}

pub fn Marks.remove(edit self, key: K, slot: Slot) {
  claim every any_key: K, any_slot: Int {
    @has(any_key, any_slot)
      == (not (any_key == key and any_slot == slot) and (old self).has(any_key, any_slot))
  }

  edit row = @rows.get(key) else return
  row.remove(slot)
  if row.is_empty() { @rows.swap_remove(key) }
}
