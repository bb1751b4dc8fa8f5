// Times the planner, and counts the totes that its search saves.

import random { Rng }
import totes { Amounts, Cart, Item }

const limits = Amounts { weight: 15_000, bulk: 45_000, chilled: 12_000, fragile: 6_000 }

// One item in 12 is a cleaner that avoids food. Of the food, some is chilled and some fragile.
fn grocery(edit rng: Rng) -> Item {
  weight = 50 + rng.below(50) * rng.below(80)
  bulk = weight + rng.below(3_500)
  match rng.below(12) {
    0 => Item { size: Amounts { weight, bulk }, avoids: 1 }
    1..=3 => Item { size: Amounts { weight, bulk, chilled: bulk }, kinds: 1 }
    4 => Item { size: Amounts { weight, bulk, fragile: bulk * 3 / 4 }, kinds: 1 }
    else => Item { size: Amounts { weight, bulk }, kinds: 1 }
  }
}

// About four fill a tote, and all four lanes are tight.
fn bulky(edit rng: Rng) -> Item {
  size = Amounts {
    weight: rng.below(limits.weight / 2),
    bulk: rng.below(limits.bulk / 2),
    chilled: rng.below(limits.chilled / 2),
    fragile: rng.below(limits.fragile / 2),
  }

  Item { size, kinds: 1 }
}

fn totes_by_volume(items: [Item]) -> Int {
  weight = items.sum(item => Int(item.size.weight)).ceil_div(limits.weight)
  bulk = items.sum(item => Int(item.size.bulk)).ceil_div(limits.bulk)
  chilled = items.sum(item => Int(item.size.chilled)).ceil_div(limits.chilled)
  fragile = items.sum(item => Int(item.size.fragile)).ceil_div(limits.fragile)
  max(max(weight, bulk), max(chilled, fragile))
}

// No plan can use fewer totes than this, though the best one may need more.
fn lower_bound(items: [Item]) -> Int {
  totes_by_volume(items.filter(item => item.kinds == 1))
    + totes_by_volume(items.filter(item => item.kinds == 0))
}

fn time_packing(name: Str, make: fn(edit Rng) -> Item, size: Size, orders: Size) {
  var rng = random.new(1), bound = 0, first_fit = 0, searched = 0, spent = 0s
  cart = Cart { totes: size, limits }
  for _ in 0..orders {
    items = List.filled_by(size, _ => make(edit rng))
    start = Clock.monotonic()
    plan = totes.pack(items, cart)
    spent += Clock.monotonic() - start
    searched += plan.totes_in_use().size
    first_fit += totes.pack(items, cart, effort: 0).totes_in_use().size
    bound += lower_bound(items)
  }

  Console.print("{orders} x {size} {name}: {spent / orders} each")
  Console.print("  {searched} totes, {first_fit} with no search, and a lower bound of {bound}")
}

fn main() {
  time_packing("groceries", grocery, 60, 200)
  time_packing("groceries", grocery, 300, 100)
  time_packing("bulky items", bulky, 30, 100)
  time_packing("bulky items", bulky, 100, 100)
  time_packing("groceries", grocery, 100_000, 1)
}
