// Times shops in which every item is given a real weight. It exits with 1 if a plan's record is
// wrong, or a tote ends up too heavy.

import random { Rng }
import totes { Cart, Item, Place, Refusal, TooHeavy }
import ./store { Order }

data Tally { spent: Duration = 0s, packed: Int = 0, refused: Int = 0 }

Tally is Shown {
  fn text(self) -> Text { "{@spent} to pack {@packed} and refuse {@refused}" }
}

// Each is within a fifth of the listed weight.
fn real_weights(edit rng: Rng, items: [Item]) -> List<Size> {
  items.map(item => item.size.weight * rng.between(80, 120) / 100)
}

fn is_right(cart: Cart, items: [Item], places: [Place], weights: [Size]) -> Bool {
  var loads = List.filled(cart.totes, 0)
  for id, place in places {
    if place is :packed(_) and items[id].size.weight != weights[id] { return false }
    if place.tote() is some(tote) { loads[tote] += items[id].size.weight }
  }

  loads.all(load => load <= cart.limits.weight)
}

// Times `weigh` on each id and its real weight. It returns the tote, or none if none was planned.
fn Tally.shop(edit self, weights: [Size], weigh: fn(Size, Size) -> Size? fails Refusal | TooHeavy) {
  start = Clock.monotonic()
  for id, weight in weights {
    tote = weigh(id, weight) catch TooHeavy(_) {
      @refused += 1
      continue
    }

    if tote is not none { @packed += 1 }
  }

  @spent += Clock.monotonic() - start
}

// Packs up to `most` items of each order, on its own cart.
fn shop_one_by_one(edit rng: Rng, orders: [Order], most: Size) -> Bool {
  var tally = Tally {}
  for order in orders {
    var plan = totes.pack(order.items, order.cart)
    weights = real_weights(edit rng, plan.items)
    tally.shop(weights.first_items(most), (id, weight) => {
      if plan.places[id] is :planned(_) { plan.mark_packed_weighing(id, weight) } else { none }
    })

    if not is_right(plan.cart, plan.items, plan.places, weights) { return false }
  }

  Console.print("  one by one: {tally}")
  true
}

// Packs as many, on one cart that has all of the orders' totes.
fn shop_together(edit rng: Rng, orders: [Order], most: Size) -> Bool {
  cart = Cart { ..orders[0].cart, totes: orders.sum(order => order.cart.totes) }
  var plan = totes.pack_shared(orders.map(order => order.items), cart), tally = Tally {}
  weights = real_weights(edit rng, plan.items())
  first = weights.first_items(most * orders.size)
  tally.shop(first, (id, weight) => {
    if plan.places()[id] is :planned(_) { plan.mark_packed_weighing(id, weight) } else { none }
  })

  Console.print("  together: {tally}")
  is_right(cart, plan.items(), plan.places(), weights)
}

fn main() -> u8 {
  var rng = random.new(1)
  for (count, size) in [(2_000, 70), (1, 100_000)] {
    Console.print("{count.with_noun("order", "orders")} of {size}")
    orders = List.filled_by(count, _ => store.order(edit rng, size))
    if not (shop_one_by_one(edit rng, orders, 200) and shop_together(edit rng, orders, 200)) {
      return 1
    }
  }

  0
}
