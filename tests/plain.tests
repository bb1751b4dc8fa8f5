// The spec's rules, in real units and with no bit tricks.

import totes { Amounts, Cart, Item, Place, Plan, SharedPlan }

pub fn is_within(items: [Item], limits: Amounts) -> Bool {
  items.sum(item => item.size.weight) <= limits.weight
    and items.sum(item => item.size.bulk) <= limits.bulk
    and items.sum(item => item.size.chilled) <= limits.chilled
    and items.sum(item => item.size.fragile) <= limits.fragile
}

pub fn is_safe(items: [Item], limits: Amounts) -> Bool {
  for i, item in items {
    for j, other in items {
      if i != j and (item.avoids & other.kinds) != 0 { return false }
    }
  }

  is_within(items, limits)
}

pub fn items_in(plan: Plan, tote: Size) -> List<Item> {
  plan.contents(tote).map(id => plan.items[id])
}

// Every tote is safe, and every item that's wanted is listed once, in a tote or as left out.
fn expect_safe_and_complete(
  cart: Cart,
  items: [Item],
  places: [Place],
  left_out: [Size],
  in_use: [Size],
  contents: fn(Size) -> List<Size>,
) {
  var ids = copy left_out
  for tote in in_use {
    held = contents(tote)
    expect tote < cart.totes
    expect is_safe(held.map(id => items[id]), cart.limits)
    ids.append(held)
  }

  wanted = List.filled_by(items.size, id => id).filter(id => places[id] is not :replaced)
  expect ids.sorted() == wanted
  for id in wanted {
    expect (places[id] is :too_big) == not is_within([items[id]], cart.limits)
  }
}

// What has to be true of a plan after every call.
pub fn expect_sound(plan: Plan) {
  expect_safe_and_complete(
    plan.cart,
    plan.items,
    plan.places,
    plan.left_out(),
    plan.totes_in_use(),
    tote => plan.contents(tote),
  )
}

// What has to be true of a shared cart's plan after every call.
pub fn expect_shared_sound(plan: SharedPlan) {
  expect_safe_and_complete(
    plan.cart(),
    plan.items(),
    plan.places(),
    plan.left_out(),
    plan.totes_in_use(),
    tote => plan.contents(tote),
  )

  for tote in plan.totes_in_use() {
    expect plan.contents(tote).all(id => plan.order_of(id) == plan.owner_of(tote))
  }

  waiting = plan.waiting_orders()
  for id, place in plan.places() {
    if place is :replaced { continue }
    waits = place is not :too_big and waiting.any(order => plan.order_of(id) == order)
    expect plan.is_waiting(id) == waits
    expect (place.tote() is none) == (place is :too_big or waits)
  }
}

// Nothing was left out that a shopper could just drop in. The limits mustn't need rounding.
pub fn expect_no_easy_room(plan: Plan) {
  for id in plan.left_out() {
    for tote in 0..plan.cart.totes {
      expect not is_safe(items_in(plan, tote) + [plan.items[id]], plan.cart.limits)
    }
  }
}

// None of these items could come off the cart so that two left-out ones fit its tote. The limits
// mustn't need rounding.
pub fn expect_no_trade(plan: Plan, ids: [Size]) {
  // Items that are alike have the same answer, so two of each product are enough.
  var left_out = List<Item>(), tried = List<(Item, Size)>()
  for id in plan.left_out() {
    if left_out.count(item => item == plan.items[id]) < 2 { left_out.push(plan.items[id]) }
  }

  for id in ids {
    tote = plan.places[id].tote() else continue
    if tried.has((plan.items[id], tote)) { continue }
    tried.push((plan.items[id], tote))
    rest = plan.contents(tote).filter(other => other != id).map(other => plan.items[other])
    fitting = left_out.filter(item => is_safe(rest + [item], plan.cart.limits))
    for at, first in fitting {
      for second in fitting[..at] { expect not is_safe(rest + [first, second], plan.cart.limits) }
    }
  }
}

// Whether there's any way at all to add the items to these totes. It tries every one.
pub fn can_add(items: [Item], edit loads: [List<Item>], limits: Amounts) -> Bool {
  item = items.first() else return true
  for at in 0..loads.size {
    // One empty tote is as good as another.
    if loads[at].is_empty() and loads[..at].any(load => load.is_empty()) { continue }
    loads[at].push(item)
    is_found = is_safe(loads[at], limits) and can_add(items[1..], edit loads, limits)
    _ = loads[at].pop()
    if is_found { return true }
  }

  false
}

// The fewest of the `optional` items that have to be left out, if all of `kept` have to go in.
pub fn fewest_left_out(
  kept: [Item],
  optional: [Item],
  loads: [List<Item>],
  limits: Amounts,
) -> Int {
  var fewest = optional.size
  for subset in reverse 0..1 << optional.size {
    if optional.size - subset.count_ones() >= fewest { continue }
    var items = copy kept, scratch = copy loads
    for at, item in optional {
      if ((subset >> at) & 1) == 1 { items.push(item) }
    }

    if can_add(items, edit scratch, limits) { fewest = optional.size - subset.count_ones() }
  }

  fewest
}
