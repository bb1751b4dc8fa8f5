// A store asks how many totes an order takes, and then loads that many.

import random
import totes { Amounts, Cart, Item }
import ./orders { any_effort, by_weight, small_cart, store_cart }
import ./plain

test "eighteen items that took two of twenty totes fit a cart of two" {
  items = by_weight(List.filled(6, 700) + List.filled(3, 3_900) + List.filled(9, 900))
  expect totes.pack(items, store_cart(20)).totes_in_use() == [0, 1]
  plan = totes.pack(items, store_cart(2))
  expect plan.left_out() == []
  plain.expect_sound(plan)
}

test "sixteen items that took four of twenty totes fit a cart of four" {
  items = by_weight(List.filled(6, 4_000) + List.filled(7, 1_500) + List.filled(3, 4_200))
  expect totes.pack(items, store_cart(20)).totes_in_use() == [0, 1, 2, 3]
  plan = totes.pack(items, store_cart(4))
  expect plan.left_out() == []
  plain.expect_sound(plan)
}

// Tries every cart from the size that was asked for up to the size that needs no search.
fn expect_enough(items: [Item], limits: Amounts, effort: Size) {
  roomy = Cart { totes: items.size, limits }
  asked = totes.pack(items, roomy, effort)
  unsearched = totes.pack(items, roomy, effort: 0)
  for count in asked.totes_in_use().size..=unsearched.totes_in_use().size {
    plan = totes.pack(items, Cart { totes: count, limits }, effort)
    expect plan.left_out() == asked.left_out()
    expect plan.totes_in_use() == List<Size>.filled_by(plan.totes_in_use().size, tote => tote)
    plain.expect_sound(plan)
  }
}

test "any cart with the totes that pack asked for holds an order of mixed goods" (seed: u32) {
  var rng = random.new(seed)
  items = orders.drawn_items(edit rng, rng.below(60))
  expect_enough(items, small_cart(0).limits, any_effort(edit rng))
}

// Some of the weights are too big for a tote.
test "any cart with the totes that pack asked for holds an order of a few products" (seed: u32) {
  var rng = random.new(seed)
  weights = List.filled_by(rng.between(2, 6), _ => 100 * rng.between(5, 60)) + [12_001]
  items = List.filled_by(rng.below(80), _ => orders.weighing(weights[rng.below(weights.size)]))
  expect_enough(items, store_cart(0).limits, any_effort(edit rng))
}
