// Loads several orders onto one cart.

import random
import totes { Amounts, Cart, Item }
import ./orders { any_effort, by_weight, grocery_cart, small_cart, store_cart }
import ./plain

test "two small orders each get a tote of their own" {
  plan = totes.pack_shared([by_weight([1_000]), by_weight([1_000, 1_000])], store_cart(3))
  expect plan.places() == [:planned(0), :planned(1), :planned(1)]
  expect [0, 1, 2].map(id => plan.order_of(id)) == [0, 1, 1]
  expect [0, 1, 2].map(tote => plan.owner_of(tote)) == [0, 1, none]
  expect plan.contents(1) == [1, 2] and plan.totes_in_use() == [0, 1]
}

test "forty orders are kept apart, though each uses all 32 kinds" {
  order: List<Item> = [Item { size: Amounts { weight: 1, bulk: 0 }, kinds: 0xffff_ffff }]
  plan = totes.pack_shared(List.filled(40, order), store_cart(40))
  for number in 0..40 { expect plan.totes_of(number) == [number] }
}

test "an order that needs too many totes waits, and later ones still go on" {
  two_totes = by_weight([7_000, 7_000])
  plan = totes.pack_shared([two_totes, two_totes, by_weight([500, 13_000]), []], store_cart(3))
  expect [0, 1, 2, 3].map(order => plan.totes_of(order)) == [[0, 1], [], [2], []]
  expect plan.waiting_orders() == [1]
  expect plan.left_out() == [2, 3, 5]
  expect plan.left_out().filter(id => plan.is_waiting(id)) == [2, 3]
  expect plan.places()[5] == :too_big
  plain.expect_shared_sound(plan)
}

test "an order's need is what it takes after the search, and it goes on whole or not at all" {
  order = by_weight(List.filled(6, 700) + List.filled(3, 3_900) + List.filled(9, 900))
  four = totes.pack_shared([order, order], store_cart(4))
  expect four.totes_of(0) == [0, 1] and four.totes_of(1) == [2, 3] and four.left_out() == []
  plain.expect_shared_sound(four)

  three = totes.pack_shared([order, order], store_cart(3))
  expect three.waiting_orders() == [1] and three.owner_of(2) is none
  expect three.left_out() == List<Size>.filled_by(18, offset => 18 + offset)
  expect totes.pack_shared([order, order], store_cart(1)).waiting_orders() == [0, 1]
}

test "an order whose items go two to a tote waits, though their total would fit" {
  chilled = Item { size: Amounts { weight: 100, bulk: 2_001, chilled: 2_001 } }
  both = [List.filled(13, chilled), by_weight([500])]
  six = totes.pack_shared(both, grocery_cart(6))
  expect six.waiting_orders() == [0] and six.totes_of(1) == [0]

  seven = totes.pack_shared(both, grocery_cart(7))
  expect seven.totes_of(0) == [0, 1, 2, 3, 4, 5, 6] and seven.waiting_orders() == [1]
}

// With a tote for each item this takes seven, but it fits a cart of six.
fn snug_order() -> List<Item> {
  by_weight([3_600, 3_400, 5_900, 4_700, 2_800, 6_800, 4_500, 5_700, 6_100])
    + by_weight([3_300, 1_800, 3_500, 4_300, 2_200, 4_200, 5_500, 3_500])
}

test "an order goes on if it fits the spare totes, though its need is more" {
  expect totes.pack(snug_order(), store_cart(17)).totes_in_use().size == 7
  plan = totes.pack_shared([snug_order()], store_cart(6))
  expect plan.totes_of(0) == [0, 1, 2, 3, 4, 5] and plan.waiting_orders() == []
  plain.expect_shared_sound(plan)
  expect totes.pack_shared([snug_order()], store_cart(5)).waiting_orders() == [0]
}

test "an added order goes on if it fits the spare totes, apart from what's too big" {
  var plan = totes.pack_shared([by_weight([500]), by_weight([500])], store_cart(7))
  expect plan.substitute(0, []) == []
  expect plan.add_order(by_weight([13_000]) + snug_order()) == 2
  expect plan.totes_of(2) == [0, 2, 3, 4, 5, 6] and plan.left_out() == [2]
  plain.expect_shared_sound(plan)
}

test "improving brings an order on once it fits the spare totes" {
  var plan = totes.pack_shared([by_weight([500]), snug_order()], store_cart(6))
  expect plan.substitute(0, []) == [] and plan.waiting_orders() == [1]
  plan.improve()
  expect plan.totes_of(1) == [0, 1, 2, 3, 4, 5] and plan.waiting_orders() == []
  plain.expect_shared_sound(plan)
}

test "an item that's too big never makes its order wait, and is too big in one that does" {
  plan = totes.pack_shared([by_weight([13_000]), [], by_weight([13_000, 1])], store_cart(0))
  expect plan.waiting_orders() == [2]
  expect plan.places() == [:too_big, :too_big, :no_room]
}

test "asking about an item, a tote or an order that doesn't exist finds nothing" {
  plan = totes.pack_shared([by_weight([1])], store_cart(each(1, 1 << 56)))
  unknown = each(Int.min_value(), -1, 1, Int.max_value())
  expect plan.order_of(unknown) is none and not plan.is_waiting(unknown)
  expect plan.places().get(unknown) is none
  expect plan.owner_of(unknown) is none and plan.contents(unknown) == []
  expect plan.totes_of(unknown) == []
}

// The order has the plan for its need if the totes are enough for that, and else the plan for just
// those totes. It only waits if that one leaves something out.
fn expect_shared_as_alone(items: List<Item>, limits: Amounts, effort: Size) {
  asked = totes.pack(items, Cart { totes: items.size, limits }, effort)
  need = asked.totes_in_use().size
  for count in max(need - 2, 0)..=need {
    cart = Cart { totes: count, limits }
    alone = if count == need { asked } else { totes.pack(items, cart, effort) }
    shared = totes.pack_shared([items], cart, effort)
    if alone.places.has(:no_room) {
      expect shared.waiting_orders() == [0]
    } else {
      expect shared.waiting_orders() == [] and shared.places() == alone.places
    }
  }
}

test "a shared cart takes any order of mixed goods that its totes would hold alone" (seed: u32) {
  var rng = random.new(seed)
  items = orders.drawn_items(edit rng, rng.below(40))
  expect_shared_as_alone(items, small_cart(0).limits, any_effort(edit rng))
}

test "a shared cart takes any order of heavy goods that its totes would hold alone" (seed: u32) {
  var rng = random.new(seed)
  items = List.filled_by(rng.below(30), _ => orders.weighing(500 * rng.between(3, 14)))
  expect_shared_as_alone(items, store_cart(0).limits, any_effort(edit rng))
}
