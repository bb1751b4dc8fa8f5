// Compares what's left off a short cart with what has to be.

import random { Rng }
import totes { Cart, Item, Plan }
import ../bench/by_hand
import ../bench/store
import ./orders { bleach, small_cart, store_cart, weighing }
import ./plain

test "an order of up to eight items leaves out the fewest possible" (seed: u32) {
  var rng = random.new(seed)
  items = orders.drawn_items(edit rng, rng.between(1, 8))
  cart = small_cart(rng.below(5))
  plan = totes.pack(items, cart)
  loads = List<List<Item>>.filled(cart.totes, [])
  expect plan.left_out().size == plain.fewest_left_out([], items, loads, cart.limits)
  plain.expect_sound(plan)
}

test "an order of nine items may miss the best answer, though improving finds this one's" {
  items = orders.by_weight([4_000, 7_000, 7_500, 1_500, 2_500, 1_500, 2_000, 1_500, 4_000])
  var plan = totes.pack(items, store_cart(2))
  expect plan.left_out().size is 1 | 2
  plan.improve()
  expect plan.left_out() == [2]
}

// The fewest that the plan could leave out, if it keeps all that's on the cart.
fn fewest_after(plan: Plan) -> Int {
  var planned = List<Item>(), loads = List<List<Item>>.filled(plan.cart.totes, [])
  for id, place in plan.places {
    if place is :planned(_) { planned.push(plan.items[id]) }
    if place is :packed(tote) { loads[tote].push(plan.items[id]) }
  }

  left_out = plan.left_out().map(id => plan.items[id])
  plain.fewest_left_out(planned, left_out, loads, plan.cart.limits)
}

test "improve leaves out the fewest possible of up to eight items" (seed: u32) {
  var rng = random.new(seed)
  var plan = totes.pack(orders.drawn_items(edit rng, 8), small_cart(rng.between(1, 3)), effort: 0)
  for id in 0..8 {
    if plan.places[id] is not :planned(_) { continue }
    match rng.below(4) {
      0 => _ = plan.mark_packed(id)
      1..=2 => _ = plan.substitute(id, [])
      else => {}
    }
  }

  before = copy plan
  plan.improve()
  expect plan.left_out().size == fewest_after(before)
  expect plan.left_out().all(id => before.left_out().has(id))
  plain.expect_sound(plan)
}

// The foods fit by themselves with no search, so no more than the extras need be left out.
test "a few large or clashing items never keep many small ones off" (seed: u32) {
  var rng = random.new(seed)
  cart = store_cart(rng.between(1, 6))
  weight = [100, 250, 500, 600][rng.below(4)]
  foods = List.filled(cart.totes * 12_000 / weight - rng.below(6), weighing(weight))
  extras = List.filled_by(rng.between(1, 5), _ => {
    if rng.chance(0.5) { bleach(rng.below(12_000)) } else { weighing(rng.between(6_000, 12_000)) }
  })

  var plan = totes.pack(extras + foods, cart, effort: 10_000)
  expect plan.left_out().size <= extras.size

  // `improve` has the same choice to make, once the items that filled the cart are dropped.
  plan = totes.pack(List.filled(cart.totes, weighing(12_000)) + extras + foods, cart, effort: 0)
  for id in 0..cart.totes { _ = plan.substitute(id, []) }
  plan.improve(10_000)
  expect plan.left_out().size <= extras.size
}

// The search doesn't promise the best plan, so these orders are fixed and not generated.
test "store orders leave out about as few as holding items back by hand" {
  totes_short = each(1, 3)
  var rng = random.new(1), left_out = 0, held_back = 0
  for _ in 0..20 {
    order = store.order(edit rng, rng.between(40, 80), effort: 0)
    enough = totes.pack(order.items, Cart { ..order.cart, totes: 80 }, 10_000).totes_in_use().size
    cart = Cart { ..order.cart, totes: enough - totes_short }
    left_out += totes.pack(order.items, cart, 10_000).left_out().size
    held_back += by_hand.held_back(order.items, cart, 10_000)
  }

  expect left_out <= held_back + held_back / 20
}
