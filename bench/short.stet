// Counts and times what's left off carts that are too small. It exits with 1 if store orders do
// worse than by hand, or if a huge order takes a second.

import random { Rng }
import totes { Amounts, Cart, Item }
import ./by_hand
import ./store

const huge = 100_000

// Returns whether the planner left out no more than a shopper would.
fn compare_with_hand(edit rng: Rng) -> Bool {
  var left_out = 0, held_back = 0, spent = 0s
  for _ in 0..1_000 {
    size = store.order_size(edit rng)
    order = store.order(edit rng, size)
    enough = totes.pack(order.items, Cart { ..order.cart, totes: size }).totes_in_use().size
    cart = Cart { ..order.cart, totes: enough - 1 }
    start = Clock.monotonic()
    left_out += totes.pack(order.items, cart).left_out().size
    spent += Clock.monotonic() - start
    held_back += by_hand.held_back(order.items, cart)
  }

  Console.print("1,000 orders, each one tote short: {spent / 1_000} each")
  Console.print("  {left_out} left out, and {held_back} by hand")
  left_out <= held_back
}

// Returns whether `pack` and `improve` each took under a second.
fn time_five_totes(name: Str, items: [Item], limits: Amounts) -> Bool {
  start = Clock.monotonic()
  var plan = totes.pack(items, Cart { totes: 5, limits })
  packed = Clock.monotonic()
  plan.improve()
  spent = max(packed - start, Clock.monotonic() - packed)
  Console.print("{items.size} {name}: {spent}, with {items.size - plan.left_out().size} planned")
  spent < 1s
}

fn weightless(kinds: u32, avoids: u32) -> Item {
  Item { size: Amounts { weight: 0, bulk: 0 }, kinds, avoids }
}

fn main() -> u8 {
  var rng = random.new(1)
  is_as_good = compare_with_hand(edit rng)
  order = store.order(edit rng, huge)
  limits = order.cart.limits

  // The totals don't show that these two can't fit, and each would take thousands of totes.
  loners = List.filled(huge, weightless(1, 1))
  mixed = List.filled_by(huge, _ => weightless(1 << rng.below(32), 1 << rng.below(32)))

  // Any one of these would fit in the place of any other, but no two would.
  sacks = List.filled_by(huge, _ => {
    Item { size: Amounts { weight: rng.between(4_001, 6_000), bulk: rng.below(10_000) } }
  })

  are_quick = [
    time_five_totes("groceries", order.items, limits),
    time_five_totes("that avoid their own kind", loners, limits),
    time_five_totes("of 32 kinds", mixed, limits),
    time_five_totes("that go two to a tote", sacks, limits),
  ]

  if is_as_good and not are_quick.has(false) { 0 } else { 1 }
}
