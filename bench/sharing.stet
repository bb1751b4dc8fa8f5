// Times loading a shared cart against packing its orders one by one, and then shops it. It exits
// with 1 if loading takes much longer, even when most orders wait, or uses a different number of
// totes.

import random { Rng }
import totes { Amounts, Cart, Item, SharedPlan }
import ./store { Order }

const order_count = 2_000

// Each time is the best of this many, since other work may share the machine.
const tries = 5

data Times { alone: Duration, together: Duration }

fn Times.is_quick(self) -> Bool { @together < @alone * 2 + 5ms }

// Returns the number of totes that they take.
fn pack_one_by_one(orders: [Order]) -> Int {
  orders.sum(order => {
    totes.pack(order.items, Cart { ..order.cart, totes: order.items.size }).totes_in_use().size
  })
}

fn shop(edit plan: SharedPlan, substitutes: [Item?]) {
  for id, offered in substitutes {
    if id == substitutes.size / 2 { plan.improve() }
    if offered is some(item) {
      _ = plan.substitute(id, [item]) catch _ { continue }
    } else if plan.places()[id] is :planned(_) {
      _ = plan.mark_packed(id)
    }
  }
}

fn time_shopping(loaded: SharedPlan, orders: [Order]) -> Duration {
  var best = 1h
  for _ in 0..tries {
    var plan = copy loaded
    start = Clock.monotonic()
    shop(edit plan, orders.flat_map(order => order.substitutes))
    best = min(best, Clock.monotonic() - start)
  }

  best
}

// Returns the plan for a shared cart of this many totes, and how long that and the orders' own
// plans take to make.
fn time_loading(orders: [Order], tote_count: Size) -> (SharedPlan, Times) {
  lists = orders.map(order => order.items)
  cart = Cart { ..orders[0].cart, totes: tote_count }
  var times = Times { alone: 1h, together: 1h }
  var plan = totes.pack_shared([], cart)
  for _ in 0..tries {
    start = Clock.monotonic()
    _ = pack_one_by_one(orders)
    packed = Clock.monotonic()
    loaded = totes.pack_shared(lists, cart)
    times.together = min(times.together, Clock.monotonic() - packed)
    times.alone = min(times.alone, packed - start)
    plan = loaded
  }

  (plan, times)
}

// The cart has just enough totes for every order.
fn compare_all_on(name: Str, orders: [Order]) -> Bool {
  (plan, times) = time_loading(orders, pack_one_by_one(orders))
  if plan.totes_in_use().size != plan.cart().totes or plan.waiting_orders() != [] { return false }
  Console.print("{orders.size} {name}: {times.together} to load, and {times.alone} one by one")
  Console.print("  {time_shopping(plan, orders)} to shop")
  times.is_quick()
}

// The cart is one tote short for the smallest order, since near misses are the slowest to turn
// away.
fn compare_waiting(name: Str, orders: [Order]) -> Bool {
  least = orders.map(order => pack_one_by_one([order])).min() else panic("there are no orders")
  (plan, times) = time_loading(orders, least - 1)
  waiting = plan.waiting_orders().size
  Console.print(
    "{waiting} of {orders.size} {name} wait: {times.together}, and {times.alone} one by one"
  )
  waiting > orders.size / 2 and times.is_quick()
}

// Only two of these fit a tote, though their total weight would fit in far fewer totes.
fn order_of_sacks(edit rng: Rng) -> Order {
  items = List.filled_by(200, _ => {
    Item { size: Amounts { weight: rng.between(4_001, 5_000), bulk: 5_000 } }
  })

  Order { ..store.order(edit rng, items.size), items }
}

fn orders_of(edit rng: Rng, size: Size) -> List<Order> {
  List.filled_by(order_count, _ => store.order(edit rng, size))
}

fn main() -> u8 {
  var rng = random.new(1)
  var are_quick = List<Bool>()
  for size in [1, 5, 25, 70] {
    orders = orders_of(edit rng, size)
    are_quick.push(compare_all_on("orders of {size}", orders))
    are_quick.push(compare_waiting("orders of {size}", orders))
  }

  sacks = List.filled_by(100, _ => order_of_sacks(edit rng))
  are_quick.push(compare_waiting("orders of sacks", sacks))
  if are_quick.has(false) { 1 } else { 0 }
}
