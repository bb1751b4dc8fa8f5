// Times loading a shared cart against packing its orders one by one, and then shops it. It exits
// with 1 if loading takes much longer, even when most orders wait, or uses a different number of
// totes.

import random { Rng }
import totes { Amounts, Cart, Item, SharedPlan }
import ./store { Order }

const order_count = 2_000

// Each time is the best of this many, since other work may share the machine.
const tries = 5

// Returns the number of totes that they take.
fn pack_one_by_one(orders: [Order]) -> Int {
  orders.sum(order => {
    totes.pack(order.items, Cart { ..order.cart, totes: order.items.size }).totes_in_use().size
  })
}

fn shop(edit plan: SharedPlan, substitutes: [Item?]) {
  for id, offered in substitutes {
    if id == substitutes.size / 2 { plan.improve() }
    if offered is some(item) {
      _ = plan.substitute(id, [item]) catch _ { continue }
    } else if plan.places()[id] is :planned(_) {
      _ = plan.mark_packed(id)
    }
  }
}

fn compare(name: Str, orders: [Order]) -> Bool {
  lists = orders.map(order => order.items)
  var alone = 1h, together = 1h, shopping = 1h
  for _ in 0..tries {
    start = Clock.monotonic()
    cart = Cart { ..orders[0].cart, totes: pack_one_by_one(orders) }
    packed = Clock.monotonic()
    var plan = totes.pack_shared(lists, cart)
    loaded = Clock.monotonic()
    if plan.totes_in_use().size != cart.totes or plan.waiting_orders() != [] { return false }
    shop(edit plan, orders.flat_map(order => order.substitutes))
    alone = min(alone, packed - start)
    together = min(together, loaded - packed)
    shopping = min(shopping, Clock.monotonic() - loaded)
  }

  Console.print("{orders.size} {name}: {together} to load, and {alone} one by one")
  Console.print("  {shopping} to shop")
  together < alone * 2 + 5ms
}

// The cart is one tote short for the smallest order, since near misses are the slowest to turn
// away.
fn compare_waiting(name: Str, orders: [Order]) -> Bool {
  lists = orders.map(order => order.items)
  least = orders.map(order => pack_one_by_one([order])).min() else panic("there are no orders")
  cart = Cart { ..orders[0].cart, totes: least - 1 }
  var alone = 1h, together = 1h, waiting = 0
  for _ in 0..tries {
    start = Clock.monotonic()
    _ = pack_one_by_one(orders)
    packed = Clock.monotonic()
    waiting = totes.pack_shared(lists, cart).waiting_orders().size
    alone = min(alone, packed - start)
    together = min(together, Clock.monotonic() - packed)
  }

  Console.print("{waiting} of {orders.size} {name} wait: {together}, and {alone} one by one")
  waiting > orders.size / 2 and together < alone * 2 + 5ms
}

// Only two of these fit a tote, though their total weight would fit in far fewer totes.
fn order_of_sacks(edit rng: Rng) -> Order {
  items = List.filled_by(200, _ => {
    Item { size: Amounts { weight: rng.between(4_001, 5_000), bulk: 5_000 } }
  })

  Order { ..store.order(edit rng, items.size), items }
}

fn orders_of(edit rng: Rng, size: Size) -> List<Order> {
  List.filled_by(order_count, _ => store.order(edit rng, size))
}

fn main() -> u8 {
  var rng = random.new(1)
  var are_quick = List<Bool>()
  for size in [1, 5, 25, 70] {
    orders = orders_of(edit rng, size)
    are_quick.push(compare("orders of {size}", orders))
    are_quick.push(compare_waiting("orders of {size}", orders))
  }

  sacks = List.filled_by(100, _ => order_of_sacks(edit rng))
  are_quick.push(compare_waiting("orders of sacks", sacks))
  if are_quick.has(false) { 1 } else { 0 }
}
