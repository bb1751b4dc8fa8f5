// Gives an item's real weight as it's packed, in a single order.

import random
import totes { Amounts, Cart, Item, Plan, TooHeavy }
import ./answers { answer }
import ./orders { by_weight, food, grocery_cart, small_cart, store_cart, weighing }
import ./plain

fn plan_for(count: Size, weights: [Size]) -> Plan {
  totes.pack(by_weight(weights), store_cart(count))
}

test "a real weight is all that changes about an item" {
  bleach: totes.Kinds = 2
  size = Amounts { weight: 2_000, bulk: 2_500, chilled: 2_500 }
  chicken = Item { size, kinds: food, avoids: bleach }
  limits = Amounts { weight: 12_000, bulk: 30_000, chilled: 6_000 }
  var plan = totes.pack([chicken, weighing(3_000)], Cart { totes: 1, limits })

  expect plan.mark_packed_weighing(0, 1_850) == 0
  expect plan.places == [:packed(0), :planned(0)]
  expect plan.items
    == [Item { ..chicken, size: Amounts { ..size, weight: 1_850 } }, weighing(3_000)]
}

test "a substitute gets the room that a light item leaves" {
  var plan = plan_for(1, [6_000, 6_000])
  expect plan.substitute(1, [weighing(7_000)]) fails :no_room
  expect plan.mark_packed_weighing(0, 5_000) == 0
  expect plan.substitute(1, [weighing(7_000)]) == [2]
  expect plan.places[2] == :planned(0)
}

test "a heavy item leaves less room for a substitute" {
  var plan = plan_for(1, [4_000, 4_000])
  expect plan.mark_packed_weighing(0, 4_500) == 0
  expect plan.substitute(1, [weighing(7_501)]) fails :no_room
  expect plan.substitute(1, [weighing(7_500)]) == [2]
  expect plan.places[2] == :planned(0)
}

test "a left-out item only gets the freed room when the plan is improved" {
  var plan = plan_for(1, [5_000, 5_000, 8_000])
  expect plan.left_out() == [2]
  for id in 0..2 { expect plan.mark_packed_weighing(id, 2_000) == 0 }
  expect plan.left_out() == [2]
  plan.improve()
  expect plan.places[2] == :planned(0)
  plain.expect_sound(plan)
}

test "a real weight is refused for the same reasons as packing is" {
  var plan = plan_for(1, [1_000, 1_000, 13_000])
  expect plan.mark_packed(0) == 0 and plan.substitute(1, []) == []
  weight = each(500, 13_000)
  expect plan.mark_packed_weighing(0, weight) fails :already_packed
  expect plan.mark_packed_weighing(1, weight) fails :already_replaced
  expect plan.mark_packed_weighing(2, weight) fails :left_out
  expect plan.mark_packed_weighing(each(-1, 3), weight) fails :unknown_item
  expect plan.items == by_weight([1_000, 1_000, 13_000])
}

test "a real weight may fill a tote, but not overfill it or push an item off the cart" {
  var plan = plan_for(1, [4_000, 4_000])
  if each(false, true) { _ = plan.mark_packed(1) }
  before = copy plan
  expect plan.mark_packed_weighing(0, each(8_001, 12_001, 1 << 56)) fails TooHeavy { tote: 0 }
  expect plan.items == before.items and plan.places == before.places
  expect plan.mark_packed_weighing(0, 8_000) == 0
  plain.expect_sound(plan)
}

test "a heavy item that still fits moves nothing" {
  var plan = plan_for(3, [6_000, 5_000, 3_000])
  expect plan.mark_packed_weighing(0, 7_000) == 0
  expect plan.places == [:packed(0), :planned(0), :planned(1)]
}

test "a planned item makes way for a heavy one, in a tote that's in use if it can" {
  var plan = plan_for(3, [6_000, 4_000, 2_000, 3_000])
  expect plan.contents(0) == [0, 1, 2]
  expect plan.mark_packed_weighing(0, 6_001) == 0
  expect plan.places == [:packed(0), :planned(0), :planned(1), :planned(1)]
  plain.expect_sound(plan)
}

test "items are swapped to make room, and without the effort for that they take a spare tote" {
  var plan = plan_for(3, [7_000, 5_000, 4_500, 4_000, 2_500])
  expect plan.contents(0) == [0, 1] and plan.contents(1) == [2, 3, 4]
  var hurried = copy plan
  expect plan.mark_packed_weighing(0, 7_500) == 0 and plan.totes_in_use() == [0, 1]
  plain.expect_sound(plan)

  expect hurried.mark_packed_weighing(0, 7_500, effort: 0) == 0
  expect hurried.places == [:packed(0), :planned(2), :planned(1), :planned(1), :planned(1)]
}

test "nothing packed makes way for a heavy item" {
  var plan = plan_for(2, [6_000, 6_000])
  expect plan.mark_packed(1) == 0
  expect plan.mark_packed_weighing(0, 6_001) == 1
  expect plan.places == [:packed(1), :packed(0)]
}

test "an item that's too heavy for its planned tote is packed in a spare one" {
  var plan = plan_for(2, [6_000, 6_000])
  expect plan.mark_packed(0) == 0
  expect plan.mark_packed_weighing(1, 12_001) fails TooHeavy { tote: 0 }
  expect plan.mark_packed_weighing(1, 6_001) == 1
  expect plan.places == [:packed(0), :packed(1)] and plan.items == by_weight([6_000, 6_001])
}

test "a heavy item keeps its planned tote if an unpacked one can make way" {
  var plan = plan_for(2, [6_000, 6_000])
  expect plan.mark_packed_weighing(1, 6_001) == 0
  expect plan.places == [:planned(1), :packed(0)]
}

test "a heavy item takes another tote that's in use before a spare one" {
  var plan = plan_for(3, [6_000, 6_000, 3_000])
  expect plan.mark_packed(0) == 0 and plan.mark_packed(2) == 1
  expect plan.mark_packed_weighing(1, 6_500) == 1
  expect plan.places == [:packed(0), :packed(1), :packed(1)]
}

test "a heavy food passes over a cleaner's tote, and is refused if there's no spare one" {
  items = by_weight([6_000, 6_000]) + [orders.bleach(500)]
  var three = totes.pack(items, grocery_cart(3))
  expect three.mark_packed(0) == 0
  expect three.mark_packed_weighing(1, 6_001) == 2
  expect three.places == [:packed(0), :packed(2), :planned(1)]

  var two = totes.pack(items, grocery_cart(2))
  expect two.mark_packed(0) == 0
  expect two.mark_packed_weighing(1, 6_001) fails TooHeavy { tote: 0 }
  expect two.places == [:packed(0), :planned(0), :planned(1)]
}

test "a heavy item that took another tote is packed for good, and leaves no new id behind" {
  var plan = totes.pack(by_weight([6_000, 6_000]), grocery_cart(2))
  expect plan.mark_packed(0) == 0 and plan.mark_packed_weighing(1, 6_001) == 1
  expect answer(() => plan.mark_packed_weighing(1, 5_000)) == "the item is already packed"
  expect answer(() => plan.substitute(1, [])) == "the item is already packed"
  expect plan.items[1].size.weight == 6_001
  expect answer(() => plan.mark_packed(2)) == "the plan has no such item"
}

test "a substitute can turn out heavy, and a later one gets the room that it leaves" {
  var plan = totes.pack(by_weight([6_000, 6_000, 3_000]), grocery_cart(2))
  expect plan.mark_packed(0) == 0
  expect plan.substitute(1, [weighing(5_000)]) == [3]
  expect plan.mark_packed_weighing(3, 7_000) == 1
  expect plan.substitute(2, [weighing(5_500)]) == [4]
  expect plan.places[4] == :planned(0)
}

test "making room for a heavy item brings no left-out item on" {
  var plan = totes.pack(by_weight([11_500, 6_000, 6_000, 1_000]), store_cart(2), effort: 0)
  expect plan.left_out() == [3] and plan.substitute(0, []) == []
  expect plan.mark_packed_weighing(1, 7_000) == 1
  expect plan.places == [:replaced, :packed(1), :planned(0), :no_room]
}

// These totes count in 2s, so two odd weights that just fill one are over once they're rounded up.
test "a real weight is rounded up as a listed one is" {
  cart = Cart { totes: 1, limits: Amounts { weight: 40_000, bulk: 0 } }
  var plan = totes.pack(by_weight([10_000, 19_999]), cart)
  expect plan.mark_packed_weighing(0, 20_001) fails TooHeavy { tote: 0 }
  expect plan.mark_packed_weighing(0, 19_999) == 0
  plan.improve()
  expect plan.items == by_weight([19_999, 19_999])
}

test "a refused weight is explained in its own words" {
  var plan = plan_for(1, [1_000])
  expect answer(() => plan.mark_packed_weighing(0, 12_001))
    == "no room was found for the item at its real weight"
}

test "a real weight that can't have its planned tote goes where a substitute would" (seed: u32) {
  var rng = random.new(seed)
  items = orders.drawn_items(edit rng, rng.between(2, 16))
  var plan = totes.pack(items, small_cart(rng.between(1, 6)), 1_000)
  for id, listed in items {
    :planned(planned) = plan.places[id] else continue
    real = Item { ..listed, size: Amounts { ..listed.size, weight: rng.below(17) } }
    effort = rng.below(1_000)
    var substituted = copy plan
    _ = substituted.mark_packed(substituted.substitute(id, [real], effort)[0]) catch _ {}
    tote = plan.mark_packed_weighing(id, real.size.weight, effort) catch TooHeavy(_) {
      expect substituted.places == plan.places
      continue
    }

    if tote == planned { continue }
    var expected = copy substituted.places
    _ = expected.swap_remove(id)  // The substitute is last, so it takes the original's id.
    expect plan.places == expected and plan.items[id] == real
  }
}

// The search doesn't promise to find every fit, so these orders are fixed and not generated.
test "in small orders, a real weight is refused only if trying every way would fail" {
  var rng = random.new(each(0..100))
  var plan = totes.pack(orders.drawn_items(edit rng, 7), small_cart(3), 1_000)
  :planned(tote) = plan.places[0] else return
  var heavy = copy plan.items[0]
  heavy.size.weight += rng.between(1, 8)
  var loose = List<Item>(), packed = List<List<Item>>.filled(3, [])
  for id in 1..plan.items.size {
    if plan.places[id] is not :planned(_) { continue }
    if rng.chance(0.3) {
      packed[plan.mark_packed(id)].push(plan.items[id])
    } else {
      loose.push(plan.items[id])
    }
  }

  limits = plan.cart.limits
  var at_home = copy packed
  at_home[tote].push(heavy)
  if plain.is_safe(at_home[tote], limits) and plain.can_add(loose, edit at_home, limits) {
    expect plan.mark_packed_weighing(0, heavy.size.weight, effort: 3_000) == tote
  } else if plain.can_add(loose + [heavy], edit packed, limits) {
    expect plan.mark_packed_weighing(0, heavy.size.weight, effort: 3_000) != tote
  } else {
    expect plan.mark_packed_weighing(0, heavy.size.weight, effort: 3_000) fails TooHeavy { tote }
  }
}
