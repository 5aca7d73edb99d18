// Who is kept out of which slots. A mark bans one key from a slot, and closing it bans everyone.

import ./marks { Marks }
import ./slot_set { SlotSet, is_slot }

pub type Who<Left, Right> = left(Left) | right(Right) | everyone

// Each ban stands by itself, so reopening a slot lifts no key's mark there.
pub type Bans<Left: Key + Copy + Owned, Right: Key + Copy + Owned> {
  pub readonly lefts: Marks<Left>,
  pub readonly rights: Marks<Right>,
  pub readonly closed: SlotSet,
  // Every slot below this is closed, as when the slots whose time has passed are closed one by one.
  // `closed.skip(0)` would find it in some dozens of lookups, but that's a large part of a simple
  // `add`. So it's kept up to date here, for `find_room` to start from.
  pub readonly lowest_open: Size,
}
  claim every slot in 0..@lowest_open { @closed.has(slot) }

pub fn Bans.new() -> Bans<Left, Right> {
  claim every left: Left, slot: Int { not result.is_left_away(left, slot) }
  claim every right: Right, slot: Int { not result.is_right_away(right, slot) }
  claim every slot: Int { not result.is_closed(slot) }

  Bans { lefts: Marks.new(), rights: Marks.new(), closed: SlotSet.new(), lowest_open: 0 }
}

// These borrow a key, where making a Who would copy it.
pub fn Bans.is_left_away(self, left: Left, slot: Int) -> Bool { @lefts.has(left, slot) }

pub fn Bans.is_right_away(self, right: Right, slot: Int) -> Bool { @rights.has(right, slot) }

pub fn Bans.is_closed(self, slot: Int) -> Bool { @closed.has(slot) }

pub fn Bans.is_nobody_away(self) -> Bool { @lefts.is_empty() and @rights.is_empty() }

pub fn Bans.has(self, who: Who<Left, Right>, slot: Int) -> Bool {
  match who {
    :left(left) => @is_left_away(left, slot)
    :right(right) => @is_right_away(right, slot)
    :everyone => @is_closed(slot)
  }
}

// Lowest first.
pub fn Bans.slots(self, who: Who<Left, Right>) -> List<Int> {
  claim every slot: Int { result.has(slot) == @has(who, slot) }
  claim is_lowest_first(result)

  slots = match who {
    :left(left) => @lefts.list(left)
    :right(right) => @rights.list(right)
    :everyone => @closed.list()
  }

  slots.sorted()
}

// This and `lift` need a plain `require`. A `proved require` on any pub function, even in a private
// module, has each importer's release prove the package's claims again, which test/importers.sh
// catches. The `never panics` claims of the public calls show that theirs meet it.
pub fn Bans.add(edit self, who: Who<Left, Right>, slots: [Int]) {
  require slots.all(is_slot)
  claim @has_set(old self, who, slots, true)

  for at, slot in slots {
    invariant @has_set(old self, who, slots[..at], true)

    match who {
      :left(left) => @lefts.add(left, slot)
      :right(right) => @rights.add(right, slot)
      :everyone => @closed.add(slot)
    }
  }

  @lowest_open = @closed.skip(@lowest_open)
}

pub fn Bans.lift(edit self, who: Who<Left, Right>, slots: [Int]) {
  require slots.all(is_slot)
  claim @has_set(old self, who, slots, false)

  for at, slot in slots {
    invariant @has_set(old self, who, slots[..at], false)

    match who {
      :left(left) => @lefts.remove(left, slot)
      :right(right) => @rights.remove(right, slot)
      :everyone => {
        @closed.remove(slot)
        if slot < @lowest_open { @lowest_open = slot }
      }
    }
  }
}

// Whether `who` has been banned from these slots, or let back in, and no other ban has changed.
pub spec fn Bans.has_set(
  self,
  before: Bans<Left, Right>,
  who: Who<Left, Right>,
  slots: [Int],
  is_banned: Bool,
) -> Bool {
  (every left: Left, slot: Int {
    @is_left_away(left, slot)
      == if who is :left(key) and key == left and slots.has(slot) {
        is_banned
      } else {
        before.is_left_away(left, slot)
      }
  })
    and (every right: Right, slot: Int {
      @is_right_away(right, slot)
        == if who is :right(key) and key == right and slots.has(slot) {
          is_banned
        } else {
          before.is_right_away(right, slot)
        }
    })
    and every slot: Int {
      @is_closed(slot)
        == if who is :everyone and slots.has(slot) { is_banned } else { before.is_closed(slot) }
    }
}

// Whether the slots are in order, with no repeats.
pub spec fn is_lowest_first(slots: [Int]) -> Bool {
  every j in 0..slots.size {
    every i in 0..j { slots[i] < slots[j] }
  }
}
