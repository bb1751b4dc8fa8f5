// Which items go on a cart that can't take them all.

import totes { Plan }
import ./orders { bleach, by_weight, store_cart, weighing }
import ./plain

test "one bleach doesn't keep twenty foods off the cart" {
  var plan = totes.pack([bleach(1_100)] + List.filled(20, weighing(500)), store_cart(1))
  expected = [:no_room] + List<totes.Place>.filled(20, :planned(0))
  expect plan.places == expected
  plan.improve()
  expect plan.places == expected
}

test "three bleaches don't take the tote that sixteen foods need" {
  plan = totes.pack(List.filled(3, bleach(1_100)) + List.filled(40, weighing(500)), store_cart(2))
  expect plan.left_out() == [0, 1, 2]
  plain.expect_sound(plan)
}

test "five bleaches win over two sacks of rice" {
  plan = totes.pack(List.filled(5, bleach(1_100)) + by_weight([5_000, 5_000]), store_cart(1))
  expect plan.left_out() == [5, 6]
}

fn one_tote_for_ten_items() -> Plan {
  totes.pack(by_weight([11_000] + List.filled(3, 4_000) + List.filled(6, 2_000)), store_cart(1))
}

test "six small items win over fewer large ones" {
  expect one_tote_for_ten_items().left_out() == [0, 1, 2, 3]
}

test "improve gives freed room to as many items as it can" {
  var plan = one_tote_for_ten_items()
  for id in 4..10 { _ = plan.substitute(id, []) }
  plan.improve()
  expect plan.contents(0) == [1, 2, 3] and plan.left_out() == [0]
}

test "improve doesn't take one item off the cart to get three on" {
  var plan = one_tote_for_ten_items()
  for id in 4..9 { _ = plan.substitute(id, []) }
  expect plan.substitute(9, [weighing(10_000)]) == [10]
  plan.improve()
  expect plan.contents(0) == [10] and plan.left_out() == [0, 1, 2, 3]
}

// Four bleaches are no match for any tote of food by itself, since each has five items or more.
test "bleach gets the tote of six small foods, if those can take the place of a large one" {
  foods = by_weight([7_000] + List.filled(4, 1_250) + List.filled(6, 1_100))
  plan = totes.pack(foods + List.filled(4, bleach(100)), store_cart(2))
  expect plan.left_out() == [0]
}

test "choosing what to leave out stops by itself, whatever its effort" {
  foods = List.filled(each(7, 70), weighing(each(2_000, 7_000)))
  items = List.filled(3, bleach(1_100)) + foods
  expect totes.pack(items, store_cart(2), 1 << 56).places == totes.pack(items, store_cart(2)).places
}
