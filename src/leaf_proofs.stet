// The words that a leaf's claims use, and the lemmas that prove them. Nothing here runs.

part of leaf

// Whether these are slots of keys that strictly ascend.
spec fn is_ascending<K: Ordered>(keys: [K], slots: [Slot]) -> Bool {
  (every slot in slots { slot < keys.size }) and every j in 0..slots.size {
    every i in 0..j { keys[slots[i]] < keys[slots[j]] }
  }
}

// Whether `order` sorts all of the keys.
spec fn is_ordered<K: Ordered>(keys: [K], order: [Slot]) -> Bool {
  order.size == keys.size and is_ascending(keys, order)
}

// An order has no slot twice, so it has room for no gap, and no two keys are equal.
proof fn lists_each_slot<K: Ordered>(keys: [K], order: [Slot]) {
  require is_ordered(keys, order)
  claim every slot in 0..keys.size {
    any at in 0..order.size { order[at] == slot }
  }

  claim keys.all_distinct(key => key)

  pigeonhole_in_range(order, slot => Int(slot), 0, keys.size)
}
