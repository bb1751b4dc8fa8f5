// What a shopper can do about a short cart, to compare the planner with.

import totes { Cart, Item }
import ./store

// Returns the fewest items that have to be held back before `pack` finds room for the rest. It
// holds back the heaviest, either by themselves or as well as all the cleaners.
pub fn held_back(items: [Item], cart: Cart, effort: Size = totes.default_effort) -> Int {
  all = items.sorted_by(item => item.size.weight)
  no_cleaners = all.filter(item => item.kinds != store.cleaner)
  for count in reverse 1..=items.size {
    for pool in [all[..], no_cleaners[..]] {
      if count <= pool.size and totes.pack(pool[..count], cart, effort).left_out().is_empty() {
        return items.size - count
      }
    }
  }

  items.size
}
