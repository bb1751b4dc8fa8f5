// Times shops in which every item is given a real weight. It exits with 1 if a plan's record is
// wrong, or a tote ends up too heavy.

import random { Rng }
import totes { Cart, Item, Place, TooHeavy }
import ./store { Order }

// Each is within a fifth of the listed weight.
fn real_weights(edit rng: Rng, items: [Item]) -> List<Size> {
  items.map(item => item.size.weight * rng.between(80, 120) / 100)
}

fn is_right(cart: Cart, items: [Item], places: [Place], weights: [Size]) -> Bool {
  var loads = List.filled(cart.totes, 0)
  for id, place in places {
    if place is :packed(_) and items[id].size.weight != weights[id] { return false }
    if place.tote() is some(tote) { loads[tote] += items[id].size.weight }
  }

  loads.all(load => load <= cart.limits.weight)
}

// Packs up to `most` items of each order, on its own cart.
fn shop_one_by_one(edit rng: Rng, orders: [Order], most: Size) -> Bool {
  var spent = 0s, packed = 0, refused = 0
  for order in orders {
    weights = real_weights(edit rng, order.items)
    var plan = totes.pack(order.items, order.cart)
    start = Clock.monotonic()
    for id, weight in weights.first_items(most) {
      if plan.places[id] is not :planned(_) { continue }
      _ = plan.mark_packed_weighing(id, weight) catch TooHeavy(_) {
        refused += 1
        continue
      }

      packed += 1
    }

    spent += Clock.monotonic() - start
    if not is_right(plan.cart, plan.items, plan.places, weights) { return false }
  }

  Console.print("  one by one: {spent} to pack {packed} and refuse {refused}")
  true
}

// Packs as many, on one cart that has all of the orders' totes.
fn shop_together(edit rng: Rng, orders: [Order], most: Size) -> Bool {
  cart = Cart { ..orders[0].cart, totes: orders.sum(order => order.cart.totes) }
  var plan = totes.pack_shared(orders.map(order => order.items), cart), packed = 0, refused = 0
  weights = real_weights(edit rng, plan.items())
  start = Clock.monotonic()
  for id, weight in weights.first_items(most * orders.size) {
    if plan.places()[id] is not :planned(_) { continue }
    _ = plan.mark_packed_weighing(id, weight) catch TooHeavy(_) {
      refused += 1
      continue
    }

    packed += 1
  }

  Console.print("  together: {Clock.monotonic() - start} to pack {packed} and refuse {refused}")
  is_right(cart, plan.items(), plan.places(), weights)
}

fn main() -> u8 {
  var rng = random.new(1)
  for (count, size) in [(2_000, 70), (1, 100_000)] {
    Console.print("{count.with_noun("order", "orders")} of {size}")
    orders = List.filled_by(count, _ => store.order(edit rng, size))
    if not (shop_one_by_one(edit rng, orders, 200) and shop_together(edit rng, orders, 200)) {
      return 1
    }
  }

  0
}
