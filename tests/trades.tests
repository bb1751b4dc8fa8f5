// A short cart never keeps one item in the place of two that it leaves out.

import random
import totes { Amounts, Item }
import ./orders { any_order, bleach, grocery_cart, weighing }
import ./plain

fn dry(weight: Size, bulk: Size) -> Item { Item { size: Amounts { weight, bulk } } }

fn chilled(weight: Size, bulk: Size) -> Item {
  Item { size: Amounts { weight, bulk, chilled: bulk } }
}

test "each milk gives way to four butters" {
  (butter, milk, juice) = (chilled(250, 250), chilled(1_000, 1_000), dry(1_000, 1_000))
  items = List.filled(48, butter) + List.filled(30, milk) + List.filled(30, juice)
  plan = totes.pack(items, grocery_cart(2))
  for tote in 0..2 {
    expect plain.items_in(plan, tote) == List.filled(24, butter) + List.filled(6, juice)
  }
}

test "two soups give way to eleven bags of crisps" {
  items = List.filled(30, dry(400, 450)) + List.filled(16, dry(50, 1_500))
  expect totes.pack(items, grocery_cart(1)).contents(0).size == 39
}

test "one large food gives way to all the small ones, beside a tote of cleaners" {
  (large, small, cleaners) = each(
    (List.filled(16, weighing(750)), List.filled(12, weighing(50)), List.filled(12, bleach(1_000))),
    (List.filled(8, weighing(1_500)), List.filled(6, weighing(250)), List.filled(6, bleach(2_000))),
  )

  plan = totes.pack(large + small + cleaners, grocery_cart(2))
  expect plan.left_out().map(id => plan.items[id]) == [large[0]]
  plain.expect_sound(plan)
}

test "improve brings on three more waters in the place of one pack of paper towels" {
  (water, towels) = (dry(2_000, 2_100), dry(400, 6_000))
  items = List.filled(12, dry(1_000, 2_500)) + List.filled(6, water) + List.filled(4, towels)
  var plan = totes.pack(items, grocery_cart(1))
  expect plan.contents(0) == List<Size>.filled_by(12, id => id)
  for id in 0..12 { _ = plan.substitute(id, []) }
  plan.improve()
  expect plain.items_in(plan, 0) == List.filled(5, water) + List.filled(3, towels)
}

test "pack misses no trade of one for two, in orders of up to 200 items" (seed: u32) {
  var rng = random.new(seed)
  for count in 1..=4 {
    plan = totes.pack(any_order(edit rng, 200), grocery_cart(count))
    plain.expect_no_trade(plan, List<Size>.filled_by(plan.items.size, id => id))
    plain.expect_no_easy_room(plan)
    plain.expect_sound(plan)
  }
}

test "improve misses no trade of one for two, among the items that it brings on" (seed: u32) {
  var rng = random.new(seed)
  for count in 1..=4 {
    var plan = totes.pack(any_order(edit rng, 200), grocery_cart(count), effort: 0)
    for id in 0..plan.items.size {
      if plan.places[id] is not :planned(_) { continue }
      match rng.below(10) {
        0 => _ = plan.mark_packed(id)
        1 => {}
        else => _ = plan.substitute(id, [])
      }
    }

    was_left_out = plan.left_out()
    plan.improve()
    expect plan.left_out().all(id => was_left_out.has(id))
    plain.expect_no_trade(plan, was_left_out)
    plain.expect_no_easy_room(plan)
    plain.expect_sound(plan)
  }
}
