import random
import totes { Amounts, Cart, Item }
import ./orders {
  Drawn, Effort, FewTotes, awkward, bleach, by_weight, cart_of, small_cart, weighing,
}
import ./plain

test "an empty order needs no totes" {
  plan = totes.pack([], cart_of(each(0, 3)))
  expect plan.totes_in_use() == [] and plan.left_out() == []
}

test "large items go in first, and small ones fill the gaps" {
  plan = totes.pack(by_weight([3, 4, 6, 7]), cart_of(4))
  expect plan.totes_in_use() == [0, 1]
  expect plan.contents(0) == [0, 3] and plan.contents(1) == [1, 2]
}

test "bleach gets a tote of its own" {
  plan = totes.pack([weighing(2), bleach(1), weighing(1)], cart_of(2), effort: 1_000)
  expect plan.contents(0) == [0, 2] and plan.contents(1) == [1]
}

test "what's left out is reported, with the reason" {
  plan = totes.pack(by_weight([11, 10, 9]), cart_of(1))
  expect plan.places == [:too_big, :planned(0), :no_room]
  expect plan.left_out() == [0, 2]
}

test "a crowded order keeps the rules" (drawn: List<Drawn>, count: FewTotes, effort: Effort) {
  plan = totes.pack(orders.items_of(drawn), small_cart(count), effort)
  plain.expect_sound(plan)
  plain.expect_no_easy_room(plan)
}

test "any items and any cart keep the rules" (items: List<Item>, cart: Cart, effort: Effort) {
  plain.expect_sound(totes.pack(items, cart, effort))
}

test "a swap empties a tote" {
  expect totes.pack(by_weight(awkward), cart_of(3), effort: 0).totes_in_use() == [0, 1, 2]
  plan = totes.pack(by_weight(awkward), cart_of(3))
  expect plan.totes_in_use() == [0, 1] and plan.left_out() == []
  plain.expect_sound(plan)
}

test "the totes after one that's emptied close up the gap" {
  items = by_weight(awkward) + List.filled(3, bleach(1))
  expect totes.pack(items, cart_of(4), effort: 0).contents(3) == [6, 7, 8]
  plan = totes.pack(items, cart_of(4))
  expect plan.totes_in_use() == [0, 1, 2] and plan.left_out() == []
}

test "a swap gets the last item onto a full cart" {
  expect totes.pack(by_weight(awkward), cart_of(2), effort: 0).left_out() == [5]
  expect totes.pack(by_weight(awkward), cart_of(2)).left_out() == []
}

test "searching never leaves out more, or uses more totes" (drawn: List<Drawn>, count: FewTotes) {
  items = orders.items_of(drawn)
  quick = totes.pack(items, small_cart(count), effort: 0)
  searched = totes.pack(items, small_cart(count), effort: 1_000)
  expect searched.left_out().size <= quick.left_out().size
  expect quick.totes_in_use().first_items(searched.totes_in_use().size) == searched.totes_in_use()
}

// The search doesn't promise the best plan, so these orders are fixed and not generated.
test "small orders take as few totes as trying every way would" {
  var rng = random.new(each(0..100))
  items = orders.drawn_items(edit rng, 9)
  cart = Cart { ..small_cart(0), totes: items.size }
  plan = totes.pack(items, cart, effort: 3_000)
  var one_fewer = List<List<Item>>.filled(plan.totes_in_use().size - 1, [])
  expect plan.left_out() == [] and not plain.can_add(items, edit one_fewer, cart.limits)
}

test "the largest numbers don't overflow" {
  most = 1 << 56
  limits = Amounts { weight: most, bulk: most, chilled: most, fragile: most }
  plan =
    totes.pack([Item { size: limits }, weighing(1)], Cart { totes: most, limits }, effort: most)
  expect plan.places == [:planned(0), :planned(1)]
}

test "a hopeless search stops when its effort is spent" {
  plan = totes.pack(List.filled(500, weighing(0)) + [bleach(0)], cart_of(2), effort: 50_000)
  expect plan.contents(1) == [500] and plan.left_out() == []
}

test "a search that's shown to be hopeless stops, whatever its effort" {
  items = each([weighing(1), bleach(1)], [weighing(6), weighing(6)]) + by_weight([6])
  plan = totes.pack(items, cart_of(3), effort: 1 << 56)
  expect plan.places == totes.pack(items, cart_of(3), effort: 0).places
}

test "many hopeless searches in a large order stop when their effort is spent" {
  items = List.filled(100_000, weighing(0)) + List.filled(100_000, bleach(0))
  expect totes.pack(items, cart_of(1)).left_out().size == 100_000
}

test "a swap in a very crowded tote is quick" {
  neutral = Item { size: Amounts { weight: 0, bulk: 0 } }
  items = List.filled(100_000, neutral) + List.filled(100_000, weighing(0)) + [bleach(0)]
  expect totes.pack(items, cart_of(1), effort: 2_000_000).left_out() == [200_000]
}

// Work that's quadratic in a tote's items would run past the test's time limit. Items of equal
// priority stay in order, so the layers decide which of them a swap has to push out.
test "the effort bounds the time, however a crowded tote is layered" {
  neutral = Item { size: Amounts { weight: 0, bulk: 0 } }
  layer = each(1, 300, 75_000)
  first = each(0, 1)
  items = List.filled_by(150_000, id => if id / layer % 2 == first { neutral } else { weighing(0) })
  var plan = totes.pack(items + [bleach(0)], cart_of(1))
  expect plan.left_out() == [items.size]
  expect plan.substitute(items.size, [bleach(0)]) fails :no_room
}
