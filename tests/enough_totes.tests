// A store asks how many totes an order takes, and then loads that many.

import totes
import ./orders { by_weight, store_cart }
import ./plain

test "eighteen items that took two of twenty totes fit a cart of two" {
  items = by_weight(List.filled(6, 700) + List.filled(3, 3_900) + List.filled(9, 900))
  expect totes.pack(items, store_cart(20)).totes_in_use() == [0, 1]
  plan = totes.pack(items, store_cart(2))
  expect plan.left_out() == []
  plain.expect_sound(plan)
}

test "sixteen items that took four of twenty totes fit a cart of four" {
  items = by_weight(List.filled(6, 4_000) + List.filled(7, 1_500) + List.filled(3, 4_200))
  expect totes.pack(items, store_cart(20)).totes_in_use() == [0, 1, 2, 3]
  plan = totes.pack(items, store_cart(4))
  expect plan.left_out() == []
  plain.expect_sound(plan)
}
