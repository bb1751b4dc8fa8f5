// Which items go on a cart that can't take them all.

import random
import totes { Amounts, Cart, Item, Plan }
import ../bench/by_hand
import ../bench/store
import ./orders {
  any_order, awkward, bleach, by_weight, cart_of, grocery_cart, small_cart, store_cart, weighing,
}
import ./plain

test "one bleach doesn't keep twenty foods off the cart" {
  var plan = totes.pack([bleach(1_100)] + List.filled(20, weighing(500)), store_cart(1))
  expected = [:no_room] + List<totes.Place>.filled(20, :planned(0))
  expect plan.places == expected
  plan.improve()
  expect plan.places == expected
}

test "three bleaches don't take the tote that sixteen foods need" {
  plan = totes.pack(List.filled(3, bleach(1_100)) + List.filled(40, weighing(500)), store_cart(2))
  expect plan.left_out() == [0, 1, 2]
  plain.expect_sound(plan)
}

test "five bleaches win over two sacks of rice" {
  plan = totes.pack(List.filled(5, bleach(1_100)) + by_weight([5_000, 5_000]), store_cart(1))
  expect plan.left_out() == [5, 6]
}

fn one_tote_for_ten_items() -> Plan {
  totes.pack(by_weight([11_000] + List.filled(3, 4_000) + List.filled(6, 2_000)), store_cart(1))
}

test "six small items win over fewer large ones" {
  expect one_tote_for_ten_items().left_out() == [0, 1, 2, 3]
}

test "improve gives freed room to as many items as it can" {
  var plan = one_tote_for_ten_items()
  for id in 4..10 { _ = plan.substitute(id, []) }
  plan.improve()
  expect plan.contents(0) == [1, 2, 3] and plan.left_out() == [0]
}

test "improve doesn't take one item off the cart to get three on" {
  var plan = one_tote_for_ten_items()
  for id in 4..9 { _ = plan.substitute(id, []) }
  expect plan.substitute(9, [weighing(10_000)]) == [10]
  plan.improve()
  expect plan.contents(0) == [10] and plan.left_out() == [0, 1, 2, 3]
}

// Four bleaches are no match for any tote of food by itself, since each has five items or more.
test "bleach gets the tote of six small foods, if those can take the place of a large one" {
  foods = by_weight([7_000] + List.filled(4, 1_250) + List.filled(6, 1_100))
  plan = totes.pack(foods + List.filled(4, bleach(100)), store_cart(2))
  expect plan.left_out() == [0]
}

test "choosing what to leave out stops by itself, whatever its effort" {
  foods = List.filled(each(7, 70), weighing(each(2_000, 7_000)))
  items = List.filled(3, bleach(1_100)) + foods
  expect totes.pack(items, store_cart(2), 1 << 56).places == totes.pack(items, store_cart(2)).places
}

// It needs a tote to itself, so it's never worth the food that it would keep off.
const lone_bleach = Item { size: Amounts { weight: 0, bulk: 0 }, kinds: 4, avoids: orders.food | 4 }

test "bleach that can't go on the cart doesn't keep food off it" {
  items = by_weight(awkward) + List.filled(each(1, 12, 20), lone_bleach)
  plan = totes.pack(items, cart_of(2))
  expect plan.left_out().all(id => id >= awkward.size)
}

test "bleach takes a tote from food only if there's more of it" {
  (bottles, left_out) = each((1, 1), (2, 2), (12, 3), (20, 3))
  plan = totes.pack(by_weight(awkward) + List.filled(bottles, bleach(0)), cart_of(2))
  expect plan.left_out().size == left_out
}

// Returns food that fills this many totes exactly, and that takes a search to get on.
fn tight_order(edit rng: random.Rng, count: Size) -> List<Item> {
  loop {
    var weights = List<Size>()
    for _ in 0..count {
      (first, second) = (rng.between(2, 4), rng.between(2, 4))
      weights.extend([first, second, 10 - first - second])
    }

    items = by_weight(weights)
    if not totes.pack(items, cart_of(count), effort: 0).left_out().is_empty() { return items }
  }
}

// The extras weigh nothing, but either no tote can take one, or each tote can take just one. The
// search doesn't promise to find every fit, so these orders are fixed and not generated.
test "items that have nowhere to go don't stop the search for the others" {
  var rng = random.new(each(0..12))
  count = rng.between(2, 4)
  food = tight_order(edit rng, count)
  propane = Item { size: Amounts { weight: 0, bulk: 0 }, kinds: 2, avoids: 2 }
  extras = List.filled_by(rng.below(40), _ => if rng.chance(0.5) { lone_bleach } else { propane })
  var plan = totes.pack(food + extras, cart_of(count), effort: 0)
  if each(false, true) {
    plan.improve(200_000)
  } else {
    plan = totes.pack(plan.items, plan.cart, 200_000)
  }

  expect plan.left_out().all(id => id >= food.size)
}

// These compare what's left out with what has to be.

test "an order of up to eight items leaves out the fewest possible" (seed: u32) {
  var rng = random.new(seed)
  items = orders.drawn_items(edit rng, rng.between(1, 8))
  cart = small_cart(rng.below(5))
  plan = totes.pack(items, cart)
  loads = List<List<Item>>.filled(cart.totes, [])
  expect plan.left_out().size == plain.fewest_left_out([], items, loads, cart.limits)
  plain.expect_sound(plan)
}

test "an order of nine items may miss the best answer, though improving finds this one's" {
  items = orders.by_weight([4_000, 7_000, 7_500, 1_500, 2_500, 1_500, 2_000, 1_500, 4_000])
  var plan = totes.pack(items, store_cart(2))
  expect plan.left_out().size is 1 | 2
  plan.improve()
  expect plan.left_out() == [2]
}

// The fewest that the plan could leave out, if it keeps all that's on the cart.
fn fewest_after(plan: Plan) -> Int {
  var planned = List<Item>(), loads = List<List<Item>>.filled(plan.cart.totes, [])
  for id, place in plan.places {
    if place is :planned(_) { planned.push(plan.items[id]) }
    if place is :packed(tote) { loads[tote].push(plan.items[id]) }
  }

  left_out = plan.left_out().map(id => plan.items[id])
  plain.fewest_left_out(planned, left_out, loads, plan.cart.limits)
}

test "improve leaves out the fewest possible of up to eight items" (seed: u32) {
  var rng = random.new(seed)
  var plan = totes.pack(orders.drawn_items(edit rng, 8), small_cart(rng.between(1, 3)), effort: 0)
  for id in 0..8 {
    if plan.places[id] is not :planned(_) { continue }
    match rng.below(4) {
      0 => _ = plan.mark_packed(id)
      1..=2 => _ = plan.substitute(id, [])
      else => {}
    }
  }

  before = copy plan
  plan.improve()
  expect plan.left_out().size == fewest_after(before)
  expect plan.left_out().all(id => before.left_out().has(id))
  plain.expect_sound(plan)
}

// The foods fit by themselves with no search, so no more than the extras need be left out.
test "a few large or clashing items never keep many small ones off" (seed: u32) {
  var rng = random.new(seed)
  cart = store_cart(rng.between(1, 6))
  weight = [100, 250, 500, 600][rng.below(4)]
  foods = List.filled(cart.totes * 12_000 / weight - rng.below(6), weighing(weight))
  extras = List.filled_by(rng.between(1, 5), _ => {
    if rng.chance(0.5) { bleach(rng.below(12_000)) } else { weighing(rng.between(6_000, 12_000)) }
  })

  var plan = totes.pack(extras + foods, cart, effort: 10_000)
  expect plan.left_out().size <= extras.size

  // `improve` has the same choice to make, once the items that filled the cart are dropped.
  plan = totes.pack(List.filled(cart.totes, weighing(12_000)) + extras + foods, cart, effort: 0)
  for id in 0..cart.totes { _ = plan.substitute(id, []) }
  plan.improve(10_000)
  expect plan.left_out().size <= extras.size
}

// The search doesn't promise the best plan, so these orders are fixed and not generated.
test "store orders leave out about as few as holding items back by hand" {
  totes_short = each(1, 3)
  var rng = random.new(1), left_out = 0, held_back = 0
  for _ in 0..20 {
    order = store.order(edit rng, rng.between(40, 80), effort: 0)
    enough = totes.pack(order.items, Cart { ..order.cart, totes: 80 }, 10_000).totes_in_use().size
    cart = Cart { ..order.cart, totes: enough - totes_short }
    left_out += totes.pack(order.items, cart, 10_000).left_out().size
    held_back += by_hand.held_back(order.items, cart, 10_000)
  }

  expect left_out <= held_back + held_back / 20
}

// A short cart never keeps one item in the place of two that it leaves out.

fn dry(weight: Size, bulk: Size) -> Item { Item { size: Amounts { weight, bulk } } }

fn chilled(weight: Size, bulk: Size) -> Item {
  Item { size: Amounts { weight, bulk, chilled: bulk } }
}

test "each milk gives way to four butters" {
  (butter, milk, juice) = (chilled(250, 250), chilled(1_000, 1_000), dry(1_000, 1_000))
  items = List.filled(48, butter) + List.filled(30, milk) + List.filled(30, juice)
  plan = totes.pack(items, grocery_cart(2))
  for tote in 0..2 {
    expect plain.items_in(plan, tote) == List.filled(24, butter) + List.filled(6, juice)
  }
}

test "two soups give way to eleven bags of crisps" {
  items = List.filled(30, dry(400, 450)) + List.filled(16, dry(50, 1_500))
  expect totes.pack(items, grocery_cart(1)).contents(0).size == 39
}

test "one large food gives way to all the small ones, beside a tote of cleaners" {
  (large, small, cleaners) = each(
    (List.filled(16, weighing(750)), List.filled(12, weighing(50)), List.filled(12, bleach(1_000))),
    (List.filled(8, weighing(1_500)), List.filled(6, weighing(250)), List.filled(6, bleach(2_000))),
  )

  plan = totes.pack(large + small + cleaners, grocery_cart(2))
  expect plan.left_out().map(id => plan.items[id]) == [large[0]]
  plain.expect_sound(plan)
}

test "improve brings on three more waters in the place of one pack of paper towels" {
  (water, towels) = (dry(2_000, 2_100), dry(400, 6_000))
  items = List.filled(12, dry(1_000, 2_500)) + List.filled(6, water) + List.filled(4, towels)
  var plan = totes.pack(items, grocery_cart(1))
  expect plan.contents(0) == List<Size>.filled_by(12, id => id)
  for id in 0..12 { _ = plan.substitute(id, []) }
  plan.improve()
  expect plain.items_in(plan, 0) == List.filled(5, water) + List.filled(3, towels)
}

test "pack misses no trade of one for two, in orders of up to 200 items" (seed: u32) {
  var rng = random.new(seed)
  for count in 1..=4 {
    plan = totes.pack(any_order(edit rng, 200), grocery_cart(count))
    plain.expect_no_trade(plan, List<Size>.filled_by(plan.items.size, id => id))
    plain.expect_no_easy_room(plan)
    plain.expect_sound(plan)
  }
}

test "improve misses no trade of one for two, among the items that it brings on" (seed: u32) {
  var rng = random.new(seed)
  for count in 1..=4 {
    var plan = totes.pack(any_order(edit rng, 200), grocery_cart(count), effort: 0)
    for id in 0..plan.items.size {
      if plan.places[id] is not :planned(_) { continue }
      match rng.below(10) {
        0 => _ = plan.mark_packed(id)
        1 => {}
        else => _ = plan.substitute(id, [])
      }
    }

    was_left_out = plan.left_out()
    plan.improve()
    expect plan.left_out().all(id => was_left_out.has(id))
    plain.expect_no_trade(plan, was_left_out)
    plain.expect_no_easy_room(plan)
    plain.expect_sound(plan)
  }
}
