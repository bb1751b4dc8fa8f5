import totes
import ./orders { by_weight, cart_of }
import ./plain

test "an item is packed once, in its planned tote" {
  var plan = totes.pack(by_weight([11, 10, 9, 8]), cart_of(2))
  expect plan.mark_packed(2) == 1
  expect plan.mark_packed(2) fails :already_packed
  expect plan.mark_packed(each(0, 3)) fails :left_out
  expect plan.mark_packed(each(-1, 4)) fails :unknown_item
  expect plan.places == [:too_big, :planned(0), :packed(1), :no_room]
}

test "a tote is emptied around what's packed, and the others keep their numbers" {
  var plan = totes.pack(by_weight([5, 4, 4, 3, 2, 2]), cart_of(3), effort: 0)
  expect plan.mark_packed(0) == 0 and plan.mark_packed(5) == 2
  plan.improve()
  expect plan.totes_in_use() == [0, 2]
  expect plan.contents(0) == [0, 3, 4] and plan.contents(2) == [1, 2, 5]
  plain.expect_sound(plan)
}

test "a tote isn't emptied if that would take moving something packed" {
  var plan = totes.pack(by_weight([5, 4, 4, 3, 2, 2]), cart_of(3), effort: 0)
  expect plan.mark_packed(0) == 0 and plan.mark_packed(1) == 0
  before = plan.places
  plan.improve(effort: 10_000)
  expect plan.places == before
}
