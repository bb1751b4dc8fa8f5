// Makes up the orders of a store's day, for every benchmark but main.stet.

import random { Rng }
import totes { Amounts, Cart, Item, Kinds }

const food: Kinds = 1 << 0
const eaten_raw: Kinds = 1 << 1
const raw_meat: Kinds = 1 << 2
pub const cleaner: Kinds = 1 << 3

// In grams and milliliters. About ten groceries fill a tote.
const limits = Amounts { weight: 12_000, bulk: 35_000, chilled: 10_000, fragile: 6_000 }

// `substitutes` has, for each item that turns out to be out of stock, what's offered in its place.
pub data Order { items: List<Item>, cart: Cart, substitutes: List<Item?> }

// A fifth are chilled, a seventh are fragile, and one in 14 is a cleaner.
fn grocery(edit rng: Rng) -> Item {
  weight = 100 + rng.below(50) * rng.below(80)
  bulk = weight + rng.below(2_500)
  dry = Amounts { weight, bulk }
  chilled = Amounts { ..dry, chilled: bulk }
  fragile = Amounts { ..dry, fragile: bulk * 3 / 4 }
  match rng.below(70) {
    0..=4 => Item { size: dry, kinds: cleaner, avoids: food }
    5..=8 => Item { size: chilled, kinds: food | raw_meat, avoids: eaten_raw }
    9..=11 => Item { size: chilled, kinds: food | eaten_raw }
    12..=18 => Item { size: chilled, kinds: food }
    19..=22 => Item { size: fragile, kinds: food | eaten_raw }
    23..=28 => Item { size: fragile, kinds: food }
    29..=32 => Item { size: dry, kinds: food | eaten_raw }
    else => Item { size: dry, kinds: food }
  }
}

fn resized(item: Item, percent: Size) -> Item {
  size = Amounts {
    weight: item.size.weight * percent / 100,
    bulk: item.size.bulk * percent / 100,
    chilled: item.size.chilled * percent / 100,
    fragile: item.size.fragile * percent / 100,
  }

  Item { ..item, size }
}

// Most orders have 20 to 120 items, and one in fifty has 300.
pub fn order_size(edit rng: Rng) -> Size {
  if rng.below(50) == 0 { 300 } else { rng.between(20, 120) }
}

// The cart has as many totes as a plan takes when there are plenty, or one more. For one order in
// ten it has one too few.
pub fn order(edit rng: Rng, size: Size, effort: Size = totes.default_effort) -> Order {
  items = List.filled_by(size, _ => grocery(edit rng))
  enough = totes.pack(items, Cart { totes: size, limits }, effort).totes_in_use().size
  spare = if rng.below(10) == 0 { -1 } else { rng.below(2) }
  var substitutes = List<Item?>()
  for item in items {
    substitutes.push(if rng.below(10) == 0 { resized(item, rng.between(80, 180)) } else { none })
  }

  Order { items, cart: Cart { totes: enough + spare, limits }, substitutes }
}
