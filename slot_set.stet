// A set of slots that can step over a run of its members, however long, in a few dozen lookups.
//
// The slots are the leaves of a binary tree, in which node n has the children 2n and 2n + 1. A node
// is stored if all the slots below it are members, so there are under two nodes for each member.

// A table's `slot_count` is a Size, so it can have this many slots, which is 2^56.
const most_slots = Size.largest()

pub type Slot = Int where 0 <= it < most_slots

// Whether any table could have this slot.
pub inline fn is_slot(number: Int) -> Bool { 0 <= number < most_slots }

// The tree has twice as many leaves as there can be slots, so a run never reaches its right edge.
const first_leaf = 2 * most_slots
const last_leaf = first_leaf + most_slots - 1

pub type SlotSet { nodes: Set<Int> }
  claim every node in @nodes { is_covered(@nodes, node) }

pub fn SlotSet.new() -> SlotSet {
  claim every slot: Int { not result.has(slot) }

  SlotSet { nodes: Set() }
}

pub fn SlotSet.is_empty(self) -> Bool { @nodes.is_empty() }

// An empty set hashes nothing.
pub fn SlotSet.has(self, slot: Int) -> Bool {
  not @is_empty() and is_slot(slot) and @nodes.has(first_leaf + slot)
}

// In no particular order.
pub fn SlotSet.list(self) -> List<Int> {
  claim every slot: Int { result.has(slot) == @has(slot) }
  claim result.all_distinct(slot => slot)

  @nodes.keys().filter(node => node >= first_leaf).map(leaf => leaf - first_leaf)
}

pub fn SlotSet.add(edit self, slot: Slot) {
  claim every other: Int { @has(other) == (other == slot or (old self).has(other)) }

  var node = first_leaf + slot
  @nodes.add(node)
  while node > 1 and @nodes.has(sibling(node)) {
    invariant @nodes.has(node) and every stored in @nodes { is_covered(@nodes, stored) }

    node /= 2
    @nodes.add(node)
  }
}

pub fn SlotSet.remove(edit self, slot: Slot) {
  claim every other: Int { @has(other) == (other != slot and (old self).has(other)) }

  var node = first_leaf + slot
  while @nodes.has(node) {
    invariant node == first_leaf + slot or 0 <= node < first_leaf
    invariant every stored in @nodes {
      stored >= 1 and (stored == node or is_covered(@nodes, stored))
    }

    invariant every leaf in first_leaf..=last_leaf {
      leaf == node or @nodes.has(leaf) == (leaf != first_leaf + slot and (old @nodes).has(leaf))
    }

    decreases node

    @nodes.swap_remove(node)
    node /= 2
  }
}

// Steps over the run of members that starts at `start`, if there's one.
pub fn SlotSet.skip(self, start: Size) -> Size {
  claim never panics
  claim terminates
  claim result >= start and (result > start) == @has(start)
  claim every slot in start..result { @has(slot) }

  if not @has(start) { return start }
  if not @has(start + 1) { return start + 1 }

  // It passes ever larger nodes until one has a gap, and then goes down to that.
  var node = first_leaf + start + 2
  while @nodes.has(node) {
    invariant @has_passed(start, node)
    decreases last_leaf + 1 - lowest_leaf(node)

    proof @holds_all_below(node)
    node = if node % 2 == 0 { node + 1 } else { (node + 1) / 2 }
  }

  while node < first_leaf {
    invariant @has_passed(start, node)
    decreases first_leaf - node

    node *= 2
    proof @holds_all_below(node)
    if @nodes.has(node) { node += 1 }
  }

  node - first_leaf
}

fn sibling(node: Int) -> Int {
  if node % 2 == 0 { node + 1 } else { node - 1 }
}

// Whether a node is a slot, or both its children are stored.
spec fn is_covered(nodes: Set<Int>, node: Int) -> Bool {
  1 <= node <= last_leaf
    and (node >= first_leaf or (nodes.has(2 * node) and nodes.has(2 * node + 1)))
}

spec fn lowest_leaf(node: Int) -> Int {
  decreases max(first_leaf - node, 0)

  if 1 <= node < first_leaf { lowest_leaf(2 * node) } else { node }
}

// Whether there's a run of members from `start` to where a node begins.
spec fn SlotSet.has_passed(self, start: Int, node: Int) -> Bool {
  1 <= node <= last_leaf + 1
    and first_leaf + start < lowest_leaf(node) <= last_leaf + 1
    and every leaf in first_leaf + start..lowest_leaf(node) { @nodes.has(leaf) }
}

proof fn SlotSet.holds_all_below(self, node: Int) {
  decreases max(first_leaf - node, 0)
  claim if @nodes.has(node) {
    node != first_leaf - 1
      and lowest_leaf(node) < lowest_leaf(node + 1) <= last_leaf + 1
      and every leaf in lowest_leaf(node)..lowest_leaf(node + 1) { @nodes.has(leaf) }
  }

  if @nodes.has(node) and 1 <= node < first_leaf {
    @holds_all_below(2 * node)
    @holds_all_below(2 * node + 1)
  }
}
