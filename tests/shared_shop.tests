// Shops a cart that several orders share.

import totes { SharedPlan, TooHeavy }
import ./orders { bleach, by_weight, grocery_cart, store_cart, weighing }
import ./plain

fn shared_cart(count: Size, weights: [List<Size>]) -> SharedPlan {
  totes.pack_shared(weights.map(order => by_weight(order)), store_cart(count))
}

test "a substitute takes a spare tote, and never room in another order's" {
  var plan = shared_cart(3, [[6_000, 6_000], [6_000, 6_000]])
  expect plan.mark_packed(0) == 0 and plan.mark_packed(2) == 1
  expect plan.substitute(3, by_weight([7_000])) == [4]
  expect plan.order_of(4) == 1 and plan.owner_of(2) == 1

  expect plan.substitute(1, by_weight([4_000, 4_000])) fails :no_room
  expect plan.places() == [:packed(0), :planned(0), :packed(1), :replaced, :planned(2)]
  expect plan.items().size == 5 and plan.order_of(5) is none
  plain.expect_shared_sound(plan)
}

test "an added order goes on past one that waits, and nothing else moves" {
  var plan = totes.pack_shared([[weighing(500), bleach(1_100)], [weighing(500)]], store_cart(4))
  expect plan.totes_of(0) == [0, 1] and plan.totes_of(1) == [2]
  expect plan.mark_packed(2) == 2
  before = copy plan.places()

  expect plan.add_order(by_weight([7_000, 7_000])) == 2
  expect plan.add_order(by_weight([2_000])) == 3
  expect [3, 4, 5].map(id => plan.order_of(id)) == [2, 2, 3]
  expect plan.waiting_orders() == [2]
  expect plan.places() == before + [:no_room, :no_room, :planned(3)]
}

test "an item of a waiting order can only be dropped, even if it's too big" {
  var plan = shared_cart(1, [[7_000, 13_000, 7_000]])
  id = each(0, 1)
  expect plan.mark_packed(id) fails :left_out
  expect plan.substitute(id, [weighing(each(100, 13_000))]) fails :left_out
  expect plan.substitute(id, []) == []
  expect plan.mark_packed(id) fails :already_replaced
  expect plan.substitute(id, [weighing(100)]) fails :already_replaced
  expect plan.waiting_orders() == [0]
}

test "an emptied tote is spare for any order" {
  var plan = shared_cart(3, [[1_000], [1_000], [6_000, 6_000]])
  expect plan.substitute(0, []) == [] and plan.substitute(1, []) == []
  expect plan.owner_of(0) is none and plan.totes_of(0) == []
  expect plan.substitute(2, [weighing(7_000)]) == [4]
  expect plan.totes_of(2) == [0, 2]
  expect plan.totes_of(plan.add_order([weighing(1)])) == [1]
  plain.expect_shared_sound(plan)
}

test "a shared cart refuses what a single order's would" {
  var plan = shared_cart(2, [[1_000], [1_000]])
  expect plan.mark_packed(each(-1, 2)) fails :unknown_item
  expect plan.substitute(each(-1, 2), []) fails :unknown_item
  expect plan.substitute(1, [weighing(13_000)]) fails :too_big
  expect plan.mark_packed(1) == 1
  expect plan.mark_packed(1) fails :already_packed
  expect plan.substitute(1, []) fails :already_packed
}

test "improving brings a waiting order on, with the items that it still has" {
  var plan = shared_cart(3, [[7_000, 7_000], [7_000, 7_000], [500, 13_000], []])
  expect plan.mark_packed(2) fails :left_out
  expect plan.substitute(2, [weighing(100)]) fails :left_out
  expect plan.substitute(3, []) == [] and plan.substitute(4, []) == []
  expect plan.owner_of(2) is none and plan.waiting_orders() == [1]

  plan.improve()
  expect plan.places()[2] == :planned(2) and plan.owner_of(2) == 1
  expect plan.waiting_orders() == []
  expect plan.substitute(5, [weighing(500)]) fails :no_room
  plain.expect_shared_sound(plan)
}

// Order 0 has two totes that could be one, and orders 2 and 3 are waiting.
fn half_empty_totes() -> SharedPlan {
  var plan = shared_cart(3, [[7_000, 7_000, 5_000, 5_000], [1_000], [3_000], [2_000]])
  expect plan.waiting_orders() == [2, 3]
  expect plan.substitute(0, []) == [] and plan.substitute(1, []) == []
  plan
}

test "a tote that improving empties goes to the first order that's waiting" {
  var plan = half_empty_totes()
  plan.improve()
  expect plan.places()[2] == plan.places()[3]
  expect plan.totes_of(0).size == 1 and (plan.totes_of(0) + plan.totes_of(2)).sorted() == [0, 1]
  expect plan.places()[4] == :planned(2) and plan.waiting_orders() == [3]
  plain.expect_shared_sound(plan)
}

test "nothing packed moves to make room for a waiting order" {
  var plan = half_empty_totes()
  for id in 2..=3 { _ = plan.mark_packed(id) }
  before = copy plan.places()
  plan.improve()
  expect plan.places() == before and plan.waiting_orders() == [2, 3]
}

test "a waiting order gets a tote that improving empties in a later order" {
  var plan = shared_cart(2, [[7_000, 7_000, 7_000], [7_000, 7_000, 5_000, 5_000]])
  for id in 1..=4 { _ = plan.substitute(id, []) }
  plan.improve()
  expect plan.waiting_orders() == [] and plan.left_out() == []
}

test "an order with nothing left waits until the plan is improved" {
  var plan = shared_cart(0, [[1_000]])
  expect plan.substitute(0, []) == [] and plan.waiting_orders() == [0]
  plan.improve()
  expect plan.waiting_orders() == []
}

test "a shared cart refuses a real weight for the same reasons as packing" {
  var plan = shared_cart(1, [[1_000, 1_000, 13_000]])
  expect plan.mark_packed(0) == 0 and plan.substitute(1, []) == []
  expect plan.mark_packed_weighing(0, 500) fails :already_packed
  expect plan.mark_packed_weighing(1, 500) fails :already_replaced
  expect plan.mark_packed_weighing(2, 500) fails :left_out
  expect plan.mark_packed_weighing(each(-1, 3), 500) fails :unknown_item
  expect plan.items() == by_weight([1_000, 1_000, 13_000])
}

test "a waiting order only gets the room that a light item frees when the plan is improved" {
  var plan = shared_cart(2, [[7_000, 7_000], [1_000]])
  expect plan.mark_packed_weighing(2, 900) fails :left_out
  expect plan.places()[0] == :planned(0)
  expect plan.mark_packed_weighing(0, 5_000) == 0 and plan.waiting_orders() == [1]

  plan.improve()
  expect plan.places() == [:packed(0), :planned(0), :planned(1)] and plan.totes_of(1) == [1]
  expect plan.items() == by_weight([5_000, 7_000, 1_000])
  plain.expect_shared_sound(plan)
}

test "an item that weighs nothing still keeps its tote for its order" {
  var plan = shared_cart(2, [[500], [800]])
  expect plan.mark_packed_weighing(1, 0) == 1
  expect plan.items() == by_weight([500, 0]) and plan.order_of(1) == 1 and plan.owner_of(1) == 1
  expect plan.add_order([weighing(300)]) == 2
  expect plan.order_of(2) == 2 and plan.waiting_orders() == [2]
}

test "what makes way for a heavy item takes a spare tote, and never room in another order's" {
  var plan = shared_cart(3, [[1_000], [1_000], [6_000, 3_000, 3_000]])
  before = copy plan
  expect plan.mark_packed_weighing(2, 11_000) fails TooHeavy { tote: 2 }
  expect plan.items() == before.items() and plan.places() == before.places()

  expect plan.substitute(0, []) == []
  expect plan.mark_packed_weighing(2, 11_000) == 2
  expect plan.places() == [:replaced, :planned(1), :packed(2), :planned(0), :planned(0)]
  expect plan.totes_of(2) == [0, 2]
  plain.expect_shared_sound(plan)
}

test "an item that's too heavy for its planned tote takes a spare one for its order" {
  var plan = shared_cart(3, [[6_000, 6_000], [500]])
  expect plan.mark_packed(0) == 0 and plan.mark_packed_weighing(1, 6_001) == 2
  expect plan.places() == [:packed(0), :packed(2), :planned(1)] and plan.owner_of(2) == 0
  plain.expect_shared_sound(plan)
}

test "a heavy item takes a tote that another order gave up, ahead of an order that waits" {
  all = [by_weight([500]), by_weight([6_000, 6_000]), by_weight([1_000])]
  var plan = totes.pack_shared(all, grocery_cart(2))
  expect plan.substitute(0, []) == [] and plan.mark_packed(1) == 1
  expect plan.mark_packed_weighing(2, 6_001) == 0 and plan.owner_of(0) == 1
  plan.improve()
  expect plan.waiting_orders() == [2]
  plain.expect_shared_sound(plan)
}

test "a heavy item never takes room in another order's tote" {
  var plan = shared_cart(2, [[6_000, 6_000], [500]])
  expect plan.mark_packed(0) == 0
  expect plan.mark_packed_weighing(1, 6_001) fails TooHeavy { tote: 0 }
  expect plan.places() == [:packed(0), :planned(0), :planned(1)]
  expect plan.items() == by_weight([6_000, 6_000, 500])
}
