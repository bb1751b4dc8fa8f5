// Items and limits as the caller describes them.

// What an item takes up, or what a tote can hold. Each field can be in any unit, such as grams or
// milliliters, as long as the items and the totes agree.
pub data Amounts { weight: Size, bulk: Size, chilled: Size = 0, fragile: Size = 0 }

// A set of up to 32 kinds of goods, such as raw meat or cleaners. The caller picks a bit for each.
pub type Kinds = u32

// An item never shares a tote with another that has any of the kinds that it avoids. It's enough
// for one of the two to say so.
pub data Item { size: Amounts, kinds: Kinds = 0, avoids: Kinds = 0 }

// The rules for one tote, in the caller's own units.

pub spec fn are_within(items: [Item], limits: Amounts) -> Bool {
  items.sum(item => item.size.weight) <= limits.weight
    and items.sum(item => item.size.bulk) <= limits.bulk
    and items.sum(item => item.size.chilled) <= limits.chilled
    and items.sum(item => item.size.fragile) <= limits.fragile
}

pub spec fn can_share(a: Item, b: Item) -> Bool {
  (a.avoids & b.kinds) == 0 and (b.avoids & a.kinds) == 0
}

pub spec fn can_all_share(items: [Item]) -> Bool {
  every i in 0..items.size {
    every j in 0..i { can_share(items[i], items[j]) }
  }
}

pub spec fn is_safe(items: [Item], limits: Amounts) -> Bool {
  are_within(items, limits) and can_all_share(items)
}
