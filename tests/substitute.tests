import random
import totes { Amounts, Cart, Item }
import ./answers { answer }
import ./orders { Drawn, FewTotes, bleach, by_weight, cart_of, grocery_cart, small_cart, weighing }
import ./plain

test "a substitute takes the place of the original, even if an earlier tote has room" {
  var plan = totes.pack(by_weight([7, 6]), cart_of(2))
  expect plan.substitute(1, [weighing(2)]) == [2]
  expect plan.places == [:planned(0), :replaced, :planned(1)]
}

test "two small packs can stand in for a large one, in different totes" {
  var plan = totes.pack(by_weight([7, 6, 4]), cart_of(2))
  expect plan.substitute(2, by_weight([2, 3])) == [3, 4]
  expect plan.contents(0) == [0, 3] and plan.contents(1) == [1, 4]
}

test "a planned item moves to make room, before a spare tote is used" {
  var plan = totes.pack(by_weight([6, 5, 3, 2]), cart_of(each(2, 3)))
  expect plan.mark_packed(0) == 0
  expect plan.substitute(2, [weighing(5)]) == [4]
  expect plan.places == [:packed(0), :planned(1), :replaced, :planned(0), :planned(1)]
}

test "once that item is packed, the substitute needs the spare tote" {
  var plan = totes.pack(by_weight([6, 5, 3, 2]), cart_of(3))
  expect plan.mark_packed(1) == 1 and plan.mark_packed(3) == 1
  expect plan.substitute(2, [weighing(5)], effort: 10_000) == [4]
  expect plan.places == [:planned(0), :packed(1), :replaced, :packed(1), :planned(2)]
}

test "with no spare tote either, it's refused" {
  var plan = totes.pack(by_weight([6, 5, 3, 2]), cart_of(2))
  expect plan.mark_packed(1) == 1 and plan.mark_packed(3) == 1
  expect plan.substitute(2, [weighing(5)], effort: 10_000) fails :no_room
  expect plan.places == [:planned(0), :packed(1), :planned(0), :packed(1)]
}

test "a substitute that clashes clears the food out of a tote" {
  var plan = totes.pack(by_weight([7, 4, 3, 1, 1, 1]), cart_of(2))
  expect plan.mark_packed(2) == 0
  expect plan.substitute(0, [bleach(1)]) == [6]
  expect plan.contents(0) == [1, 2, 3, 4, 5] and plan.contents(1) == [6]
}

test "an item that was left out can be replaced by a smaller one" {
  var plan = totes.pack(by_weight([8, each(7, 11)]), cart_of(1))
  expect plan.substitute(1, [weighing(2)]) == [2]
  expect plan.left_out() == []
}

test "dropping an item frees its tote for a later substitute" {
  var plan = totes.pack(by_weight([10, 8, 2]), cart_of(2))
  expect plan.substitute(0, []) == []
  expect plan.totes_in_use() == [1]
  expect plan.substitute(2, [weighing(3)]) == [3]
  expect plan.contents(0) == [3]
}

test "improve gives freed room to what was left out" {
  var plan = totes.pack(by_weight([8, 7]), cart_of(1))
  _ = plan.substitute(0, [weighing(3)])
  expect plan.left_out() == [1]
  plan.improve()
  expect plan.contents(0) == [1, 2]
}

test "each refusal has its reason" {
  var plan = totes.pack(by_weight([3, 3, 3]), cart_of(1))
  _ = plan.mark_packed(0)
  _ = plan.substitute(1, [])
  expect plan.substitute(each(-1, 3), []) fails :unknown_item
  expect plan.substitute(0, []) fails :already_packed
  expect plan.substitute(1, []) fails :already_replaced
  expect plan.mark_packed(1) fails :already_replaced
  expect plan.substitute(2, by_weight([1, 11])) fails :too_big
  expect plan.substitute(2, by_weight([4, 4])) fails :no_room
  expect plan.places == [:packed(0), :replaced, :planned(0)]
}

test "a refusal is explained in its own words" {
  var plan = totes.pack(by_weight([6_000, 1_000, 1_000, 13_000]), grocery_cart(1))
  expect plan.substitute(1, []) == []
  expect answer(() => plan.mark_packed(1)) == "the item has already been replaced"
  expect answer(() => plan.mark_packed(3)) == "the item was left out, so it has no tote"
  expect answer(() => plan.substitute(2, [weighing(12_001)]))
    == "a substitute is too big for any tote"
  expect answer(() => plan.substitute(2, [weighing(6_001)])) == "no room was found for a substitute"
}

// The substitute and the large item each find the small one the cheapest to push out.
test "a small item isn't pushed back and forth forever" {
  neutral = Item { size: Amounts { weight: 3, bulk: 0 } }
  var plan = totes.pack([weighing(7), neutral, weighing(1), weighing(1)], cart_of(2))
  expect plan.mark_packed(1) == 0
  expect plan.substitute(3, [bleach(7)]) == [4]
  expect plan.contents(0) == [1, 4] and plan.contents(1) == [0, 2]
}

// Swaps of one for one are always cheaper here, and never lead anywhere.
test "a substitute can take the place of two items" {
  neutral = [9, 5].map(weight => Item { size: Amounts { weight, bulk: 0 } })
  cart = Cart { totes: 2, limits: Amounts { weight: 15, bulk: 0 } }
  var plan = totes.pack(neutral + by_weight([1, 1, 1]), cart)
  expect plan.mark_packed(1) == 0
  expect plan.substitute(4, [bleach(9)]) == [5]
  expect plan.contents(0) == [1, 5] and plan.contents(1) == [0, 2, 3]
}

test "a like-for-like substitute always fits, and moves nothing" (
  drawn: List<Drawn>,
  count: FewTotes,
) {
  var plan = totes.pack(orders.items_of(drawn), small_cart(count), effort: 100)
  for id in 0..drawn.size {
    if plan.places[id] is not :planned(_) { continue }
    var expected = plan.places + [plan.places[id]]
    expected[id] = :replaced
    _ = plan.substitute(id, [drawn[id].item()], effort: 0)
    expect plan.places == expected
  }
}

// The search doesn't promise to find every fit, so these orders are fixed and not generated.
test "in small orders, a substitute is refused only if trying every way would fail" {
  var rng = random.new(each(0..100))
  var plan = totes.pack(orders.drawn_items(edit rng, 7), small_cart(3), 1_000)
  var loose: List<Item> = [orders.draw(edit rng).item()], packed = List<List<Item>>.filled(3, [])
  for id in 1..plan.items.size {
    if plan.places[id] is not :planned(_) { continue }
    if rng.chance(0.4) {
      packed[plan.mark_packed(id)].push(plan.items[id])
    } else {
      loose.push(plan.items[id])
    }
  }

  if plain.can_add(loose, edit packed, plan.cart.limits) {
    expect plan.substitute(0, loose[..1], effort: 3_000) == [7]
  } else {
    expect plan.substitute(0, loose[..1], effort: 3_000) fails :no_room
  }
}
