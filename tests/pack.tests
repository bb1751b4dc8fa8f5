import totes { Cart, Item }
import ./orders { Drawn, FewTotes, bleach, by_weight, cart_of, small_cart, weighing }
import ./plain

test "an empty order needs no totes" {
  plan = totes.pack([], cart_of(each(0, 3)))
  expect plan.totes_in_use() == [] and plan.left_out() == []
}

test "large items go in first, and small ones fill the gaps" {
  plan = totes.pack(by_weight([3, 4, 6, 7]), cart_of(4))
  expect plan.totes_in_use() == [0, 1]
  expect plan.contents(0) == [0, 3] and plan.contents(1) == [1, 2]
}

test "bleach gets a tote of its own" {
  plan = totes.pack([weighing(2), bleach(1), weighing(1)], cart_of(2))
  expect plan.contents(0) == [0, 2] and plan.contents(1) == [1]
}

test "what's left out is reported, with the reason" {
  plan = totes.pack(by_weight([11, 10, 9]), cart_of(1))
  expect plan.places == [:too_big, :planned(0), :no_room]
  expect plan.left_out() == [0, 2]
}

test "a crowded order keeps the rules" (drawn: List<Drawn>, count: FewTotes) {
  plan = totes.pack(drawn.map(one => one.item()), small_cart(count))
  plain.expect_sound(plan)
  plain.expect_no_easy_room(plan)
}

test "any items and any cart keep the rules" (items: List<Item>, cart: Cart) {
  plain.expect_sound(totes.pack(items, cart))
}
