// Times loading a shared cart against packing its orders one by one, and then shops it. It exits
// with 1 if loading takes much longer, or uses a different number of totes.

import random { Rng }
import totes { Cart, Item, SharedPlan }
import ./store { Order }

const order_count = 2_000

// Each time is the best of this many, since other work may share the machine.
const tries = 5

// Returns the number of totes that they take.
fn pack_one_by_one(orders: [Order]) -> Int {
  orders.sum(order => {
    totes.pack(order.items, Cart { ..order.cart, totes: order.items.size }).totes_in_use().size
  })
}

fn shop(edit plan: SharedPlan, substitutes: [Item?]) {
  for id, offered in substitutes {
    if id == substitutes.size / 2 { plan.improve() }
    if offered is some(item) {
      _ = plan.substitute(id, [item]) catch _ { continue }
    } else if plan.places()[id] is :planned(_) {
      _ = plan.mark_packed(id)
    }
  }
}

fn compare(name: Str, orders: [Order]) -> Bool {
  lists = orders.map(order => order.items)
  var alone = 1h, together = 1h, shopping = 1h
  for _ in 0..tries {
    start = Clock.monotonic()
    cart = Cart { ..orders[0].cart, totes: pack_one_by_one(orders) }
    packed = Clock.monotonic()
    var plan = totes.pack_shared(lists, cart)
    loaded = Clock.monotonic()
    if plan.totes_in_use().size != cart.totes or plan.waiting_orders() != [] { return false }
    shop(edit plan, orders.flat_map(order => order.substitutes))
    alone = min(alone, packed - start)
    together = min(together, loaded - packed)
    shopping = min(shopping, Clock.monotonic() - loaded)
  }

  Console.print("{orders.size} {name}: {together} to load, and {alone} one by one")
  Console.print("  {shopping} to shop")
  together < alone * 2 + 5ms
}

fn orders_of(edit rng: Rng, size: Size) -> List<Order> {
  List.filled_by(order_count, _ => store.order(edit rng, size))
}

fn main() -> u8 {
  var rng = random.new(1)
  are_quick = [1, 5, 25, 70].map(size => compare("orders of {size}", orders_of(edit rng, size)))
  if are_quick.has(false) { 1 } else { 0 }
}
