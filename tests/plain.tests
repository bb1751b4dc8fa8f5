// The spec's rules for one tote, in real units and with no bit tricks.

import totes { Amounts, Item }

pub fn is_within(items: [Item], limits: Amounts) -> Bool {
  items.sum(item => item.size.weight) <= limits.weight
    and items.sum(item => item.size.bulk) <= limits.bulk
    and items.sum(item => item.size.chilled) <= limits.chilled
    and items.sum(item => item.size.fragile) <= limits.fragile
}

pub fn is_safe(items: [Item], limits: Amounts) -> Bool {
  for i, item in items {
    for j, other in items {
      if i != j and (item.avoids & other.kinds) != 0 { return false }
    }
  }

  is_within(items, limits)
}
