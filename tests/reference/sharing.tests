// The reference planner's shared cart. Unlike the real one, it keeps no record of who has a tote,
// and searches with the cart's own ids and tote numbers.

import totes { Cart, Item, Refusal, TooHeavy }
import totes/fit { Scale }
import ./planner { Plan }

pub data SharedPlan { whole: Plan, order_by_id: List<Size> = [], is_waiting: List<Bool> = [] }

pub fn pack(orders: [List<Item>], cart: Cart, effort: Size) -> SharedPlan {
  var plan = SharedPlan { whole: Plan { cart, items: [], places: [] } }
  for items in orders { _ = plan.add_order(items, effort) }
  plan
}

pub fn SharedPlan.add_order(edit self, items: [Item], effort: Size) -> Size {
  order = @is_waiting.size
  @is_waiting.push(true)
  for item in items {
    @whole.items.push(item)
    @whole.places.push(planner.starting_place(item, Scale(@whole.cart.limits)))
    @order_by_id.push(order)
  }

  @bring_on(order, effort)
  order
}

pub fn SharedPlan.mark_packed_weighing(edit self, id: Int, weight: Size, effort: Size) -> Size
    fails Refusal | TooHeavy {
  order = @order_by_id.get(id) else fail Refusal.unknown_item
  var view = @seen_by(order)
  tote = view.mark_packed_weighing(id, weight, effort)
  @update(order, view)
  tote
}

pub fn SharedPlan.substitute(edit self, id: Int, substitutes: [Item], effort: Size) -> List<Size>
    fails Refusal {
  order = @order_by_id.get(id) else fail :unknown_item
  if @is_waiting[order] and @whole.places[id] is not :replaced and substitutes.size > 0 {
    fail :left_out
  }

  var view = @seen_by(order)
  ids = view.substitute(id, substitutes, effort)
  @order_by_id.grow_by(ids.size, order)
  @update(order, view)
  ids
}

pub fn SharedPlan.improve(edit self, effort: Size) {
  for order in 0..@is_waiting.size {
    if @is_waiting[order] { continue }
    var view = @seen_by(order)
    view.improve(effort)
    @update(order, view)
  }

  for order in 0..@is_waiting.size {
    if @is_waiting[order] { @bring_on(order, effort) }
  }
}

pub fn SharedPlan.owner_of(self, tote: Size) -> Size? {
  @order_by_id[try @whole.places.find_where(place => place.tote() == tote)]
}

// With no order, these are the spare totes.
pub fn SharedPlan.totes_of(self, order: Size?) -> List<Size> {
  below(@whole.cart.totes).filter(tote => @owner_of(tote) == order)
}

pub fn SharedPlan.waiting_orders(self) -> List<Size> {
  below(@is_waiting.size).filter(order => @is_waiting[order])
}

fn below(count: Size) -> List<Size> { List<Size>.filled_by(count, number => number) }

fn SharedPlan.bring_on(edit self, order: Size, effort: Size) {
  var ids = below(@order_by_id.size)
  ids.retain(id => @order_by_id[id] == order and @whole.places[id] is not :replaced)
  (items, spare) = (ids.map(id => @whole.items[id]), @totes_of(none))
  var alone = planner.pack(items, Cart { ..@whole.cart, totes: ids.size }, effort)
  if alone.totes_in_use().size > spare.size {
    alone = planner.pack(items, Cart { ..@whole.cart, totes: spare.size }, effort)
  }

  if alone.places.has(:no_room) { return }

  @is_waiting[order] = false
  for at, place in alone.places {
    if place is :planned(tote) { @whole.places[ids[at]] = :planned(spare[tote]) }
  }
}

// Hides the other orders' items, by calling them replaced, and keeps their totes out of reach.
fn SharedPlan.seen_by(self, order: Size) -> Plan {
  var view = copy @whole
  view.taken = @whole.totes_in_use().filter(tote => @owner_of(tote) != order)
  for id, other in @order_by_id {
    if other != order { view.places[id] = :replaced }
  }

  view
}

fn SharedPlan.update(edit self, order: Size, view: Plan) {
  var places = copy view.places
  for id, other in @order_by_id {
    if other != order { places[id] = @whole.places[id] }
  }

  @whole = Plan { cart: view.cart, items: view.items, places }
}
