// Shops each order with both the package and the reference planner, and compares them at each step.

import random { Rng }
import totes { Amounts, Cart, Item, Place }
import ../bench/store { Order }
import ./answers { answer }
import ./orders { Effort }
import ./reference/planner

// The usual search's plan stands, unless there's one that leaves out fewer.
fn expect_no_worse(places: [Place], usual: [Place]) {
  expect places == usual
    or places.count(place => place is :no_room) < usual.count(place => place is :no_room)
}

// Every third substitute comes as two packs. Every fourth item turns out to weigh what the one
// before it was listed at.
fn expect_same_plans(order: Order, effort: Size) {
  var plan = totes.pack(order.items, order.cart, effort)
  var reference = planner.pack(order.items, order.cart, effort)
  expect plan.places == reference.places
  expect_no_worse(plan.places, planner.usual_places(order.items, order.cart, effort))
  for id, offered in order.substitutes {
    if id == order.items.size / 2 {
      plan.improve(effort)
      expect_no_worse(plan.places, reference.after_usual_search(effort))
      reference.improve(effort)
      expect plan.places == reference.places
    }

    if offered is some(item) {
      packs = List.filled(if id % 3 == 0 { 2 } else { 1 }, item)
      ids = answer(() => plan.substitute(id, packs, effort))
      expected = answer(() => reference.substitute(id, packs, effort))
      expect ids == expected and plan.places == reference.places
    } else if id % 4 == 1 {
      weight = order.items[id - 1].size.weight
      tote = answer(() => plan.mark_packed_weighing(id, weight, effort))
      expected = answer(() => reference.mark_packed_weighing(id, weight, effort))
      expect tote == expected and plan.places == reference.places
    } else if plan.places[id] is :planned(_) {
      expect plan.mark_packed(id) == reference.mark_packed(id)
    }
  }

  expect plan.items == reference.items and plan.totes_in_use() == reference.totes_in_use()
}

test "a store's orders get the same plans" (seed: u32) {
  var rng = random.new(seed)
  size = rng.between(20, 120)
  expect_same_plans(store.order(edit rng, size, effort: 2_000), effort: 20_000)
}

// There are so few sizes that many priorities tie. An item may have several kinds or none, and may
// avoid its own.
fn odd_item(edit rng: Rng, largest: Amounts, kinds: Size) -> Item {
  size = Amounts {
    weight: rng.between(0, largest.weight),
    bulk: rng.between(0, largest.bulk),
    chilled: rng.between(0, largest.chilled),
    fragile: rng.between(0, largest.fragile),
  }

  some_kinds = u32(rng.below(1 << kinds) & rng.below(1 << kinds))
  Item { size, kinds: some_kinds, avoids: if rng.chance(0.2) { 1 << rng.below(kinds) } else { 0 } }
}

test "odd orders get the same plans" (seed: u32) {
  var rng = random.new(seed)
  largest = Amounts {
    weight: rng.below(12),
    bulk: rng.below(12),
    chilled: rng.below(2) * 9,
    fragile: rng.below(10),
  }

  kinds = [1, 2, 3, 6, 32][rng.below(5)]
  items = List.filled_by(rng.below(50), _ => odd_item(edit rng, largest, kinds))
  var substitutes = List<Item?>()
  for _ in items {
    substitutes.push(if rng.chance(0.3) { odd_item(edit rng, largest, kinds) } else { none })
  }

  roomy = Cart { ..orders.small_cart(0), totes: items.size }
  enough = planner.pack(items, roomy, effort: 0).totes_in_use().size
  cart = Cart { ..roomy, totes: max(enough + rng.between(-2, 1), 0) }
  expect_same_plans(Order { items, cart, substitutes }, effort: rng.below(1 << rng.between(4, 15)))
}

// These are past the sizes at which the package changes how it sorts, lists totes and rules out.
test "large orders get the same plans" {
  (size, heaviest) = each((450, 30), (200, 900))
  var rng = random.new(each(0..4)), substitutes = List<Item?>()
  items = List.filled_by(size, _ => orders.weighing(rng.below(heaviest)))
  for _ in items {
    substitutes.push(if rng.chance(0.03) { orders.weighing(rng.below(heaviest)) } else { none })
  }

  count = items.sum(item => item.size.weight).ceil_div(1_000)
  cart = Cart { totes: count + each(-1, 0), limits: Amounts { weight: 1_000, bulk: 0 } }
  expect_same_plans(Order { items, cart, substitutes }, effort: 30_000)
}

// About half have over 200 items, so that the effort can cut their trades short.
test "orders that call for trades get the same plans" (seed: u32) {
  var rng = random.new(seed)
  items = orders.any_order(edit rng, 400)
  order = Order { items, cart: orders.grocery_cart(rng.between(1, 4)), substitutes: [] }
  expect_same_plans(order, effort: rng.below(1 << rng.between(8, 16)))
}

test "any items and any cart get the same plans" (
  offers: List<(Item, Item?)>,
  cart: Cart,
  effort: Effort,
) {
  order = Order {
    items: offers.map(offer => offer.0),
    cart,
    substitutes: offers.map(offer => offer.1),
  }

  expect_same_plans(order, effort)
}
