// A short cart never keeps one item in the place of two that it leaves out.

import random { Rng }
import totes { Amounts, Item }
import ./orders { bleach, food, grocery_cart, weighing }
import ./plain

fn dry(weight: Size, bulk: Size) -> Item { Item { size: Amounts { weight, bulk } } }

fn chilled(weight: Size, bulk: Size) -> Item {
  Item { size: Amounts { weight, bulk, chilled: bulk } }
}

test "each milk gives way to four butters" {
  (butter, milk, juice) = (chilled(250, 250), chilled(1_000, 1_000), dry(1_000, 1_000))
  items = List.filled(48, butter) + List.filled(30, milk) + List.filled(30, juice)
  plan = totes.pack(items, grocery_cart(2))
  for tote in 0..2 {
    expect plain.items_in(plan, tote) == List.filled(24, butter) + List.filled(6, juice)
  }
}

test "two soups give way to eleven bags of crisps" {
  items = List.filled(30, dry(400, 450)) + List.filled(16, dry(50, 1_500))
  expect totes.pack(items, grocery_cart(1)).contents(0).size == 39
}

test "one large food gives way to all the small ones, beside a tote of cleaners" {
  (large, small, cleaners) = each(
    (List.filled(16, weighing(750)), List.filled(12, weighing(50)), List.filled(12, bleach(1_000))),
    (List.filled(8, weighing(1_500)), List.filled(6, weighing(250)), List.filled(6, bleach(2_000))),
  )

  plan = totes.pack(large + small + cleaners, grocery_cart(2))
  expect plan.left_out().map(id => plan.items[id]) == [large[0]]
  plain.expect_sound(plan)
}

test "improve brings on three more waters in the place of one pack of paper towels" {
  (water, towels) = (dry(2_000, 2_100), dry(400, 6_000))
  items = List.filled(12, dry(1_000, 2_500)) + List.filled(6, water) + List.filled(4, towels)
  var plan = totes.pack(items, grocery_cart(1))
  expect plan.contents(0) == List<Size>.filled_by(12, id => id)
  for id in 0..12 { _ = plan.substitute(id, []) }
  plan.improve()
  expect plain.items_in(plan, 0) == List.filled(5, water) + List.filled(3, towels)
}

// Products differ widely in which limit they use up. One in five is a cleaner, and a few go one to
// a tote.
fn any_product(edit rng: Rng) -> Item {
  (weight, bulk) = (rng.between(50, 99) << rng.below(6), rng.between(100, 199) << rng.below(6))
  size = Amounts { weight, bulk, chilled: if rng.chance(0.3) { bulk } else { 0 } }
  match rng.below(20) {
    0 => Item { size, kinds: 2, avoids: 2 }
    1..=4 => Item { size, avoids: food }
    else => Item { size, kinds: food }
  }
}

// Most orders have just a few products.
fn any_order(edit rng: Rng, most: Size) -> List<Item> {
  products = List.filled_by(rng.between(2, 3 << rng.below(4)), _ => any_product(edit rng))
  List.filled_by(rng.between(9, most), _ => products[rng.below(products.size)])
}

test "pack misses no trade of one for two, in orders of up to 200 items" (seed: u32) {
  var rng = random.new(seed)
  for count in 1..=4 {
    plan = totes.pack(any_order(edit rng, 200), grocery_cart(count))
    plain.expect_no_trade(plan, List<Size>.filled_by(plan.items.size, id => id))
    plain.expect_no_easy_room(plan)
    plain.expect_sound(plan)
  }
}

test "improve misses no trade of one for two, among the items that it brings on" (seed: u32) {
  var rng = random.new(seed)
  for count in 1..=4 {
    var plan = totes.pack(any_order(edit rng, 200), grocery_cart(count), effort: 0)
    for id in 0..plan.items.size {
      if plan.places[id] is not :planned(_) { continue }
      match rng.below(10) {
        0 => _ = plan.mark_packed(id)
        1 => {}
        else => _ = plan.substitute(id, [])
      }
    }

    was_left_out = plan.left_out()
    plan.improve()
    expect plan.left_out().all(id => was_left_out.has(id))
    plain.expect_no_trade(plan, was_left_out)
    plain.expect_no_easy_room(plan)
    plain.expect_sound(plan)
  }
}
