// Plans one cart for several customers' orders.
//
// Orders are numbered from 0, and item ids run on from one order to the next. A search only ever
// sees one order, as a `Plan` of its own for just the totes that the order may use.

part of totes

// `ids` are in rising order, and include the items that were replaced.
data Order { ids: List<Size> = [], is_waiting: Bool = true }

pub type SharedPlan {
  whole: Plan,  // It's private, since a search of it would mix the orders.
  orders: List<Order> = [],
  order_by_id: List<Size> = [],
  owners: Owners,
}
  claim @order_by_id.size == @whole.places.size and @owners.tote_count == @whole.cart.totes
  claim every id, order in @order_by_id { order < @orders.size and @orders[order].ids.has(id) }
  claim every number, order in @orders {
    lists_once(order.ids, @order_by_id.size)
      and every id in order.ids { @order_by_id[id] == number }
  }
  // A tote belongs to the order of every item in it, and an empty one to nobody.
  claim every id, place in @whole.places {
    if place.tote() is some(tote) { @owners.get(tote) == @order_by_id[id] }
  }
  claim every tote: Size { @owners.get(tote) is none or is_in_use(@whole.places, tote) }
  claim every pub method {
    @follows(old self) and if (old self).has_whole_orders() { @has_whole_orders() }
  }

// Apart from items that are too big or were replaced, each order is all on or all waiting. That
// isn't so partway through a call, once its new items have ids and before they have totes.
spec fn SharedPlan.has_whole_orders(self) -> Bool {
  every id, place in @whole.places {
    place is :too_big | :replaced or (place is :no_room) == @orders[@order_by_id[id]].is_waiting
  }
}

// Nothing packed has moved, no item has lost its tote or changed orders, and no order has gone back
// to waiting.
spec fn SharedPlan.follows(self, before: SharedPlan) -> Bool {
  keeps_packed(before.whole, @whole)
    and leaves_none_out(before.whole, @whole)
    and before.order_by_id.is_prefix_of(@order_by_id)
    and before.orders.size <= @orders.size
    and every number, was in before.orders { was.is_waiting or not @orders[number].is_waiting }
}

// Adds each order in turn to an empty cart, so the most urgent should come first.
pub fn pack_shared(orders: [List<Item>], cart: Cart, effort: Size = default_effort) -> SharedPlan {
  claim result.cart() == cart and result.items() == orders.flat_map(items => items)
  claim result.has_whole_orders()

  var plan = SharedPlan { whole: Plan { cart, items: [], places: [] }, owners: Owners(cart.totes) }
  for items in orders { _ = plan.add_order(items, effort) }
  plan
}

// Gives an order the next number, which it returns, and its items the next ids. It goes on if
// `pack` would find room for all of it in the spare totes, and otherwise it waits. Nothing else
// moves.
pub fn SharedPlan.add_order(edit self, items: [Item], effort: Size = default_effort) -> Size {
  claim result == old @orders.size and @orders.size == result + 1
  claim @whole.items == old @whole.items + items
  claim every id in old @whole.items.size..@whole.items.size { @order_of(id) == result }
  claim (old @whole.places).is_prefix_of(@whole.places)

  // With a spare tote for every item, it never waits.
  claim if items.size <= old @owners.spare_count { not @orders[result].is_waiting }

  order = @orders.size
  @orders.push(Order {})
  _ = @add_items(order, items)
  @bring_on(order, effort)
  order
}

// Records that the shopper has put an item in its planned tote, and returns that tote.
pub fn SharedPlan.mark_packed(edit self, id: Int) -> Size fails Refusal {
  claim succeeds == ((old @whole.places).get(id) is some(:planned(_)))
  claim if succeeds {
    @whole.places == (old @whole.places).with_item_at(id, :packed(result))
  }

  claim @whole.items == old @whole.items
  claim if fails { identical(self, old self) }

  @whole.mark_packed(id)
}

// Works as `Plan.mark_packed_weighing` does. The item, and any that make way for it, stay among
// their order's totes and then the spare ones.
pub fn SharedPlan.mark_packed_weighing(
  edit self,
  id: Int,
  weight: Size,
  effort: Size = default_effort,
) -> Size fails Refusal | TooHeavy {
  claim if fails { identical(self, old self) }
  claim if succeeds { @whole.has_weighed(old @whole, id, weight, result) }
  claim if (old @whole.places).get(id) is some(:planned(planned))
      and weight <= old @whole.items[id].size.weight {
    succeeds and @whole.places == (old @whole.places).with_item_at(id, :packed(planned))
  }

  // No other order's items move.
  claim every other, was in old @whole.places {
    (old self).order_of(other) == (old self).order_of(id) or @whole.places[other] == was
  }

  // While there's a spare tote, an item is only refused if it's over the limit by itself.
  claim if (old @whole.places).get(id) is some(:planned(_)) and old @owners.spare_count > 0 {
    succeeds == (weight <= @whole.cart.limits.weight)
  }

  tote = @whole.planned_tote(id)
  order = @order_by_id[id]

  // Either the item moves, or others from its one tote do, so that can't need more than one spare.
  numbers = (@totes_of(order) + @owners.lowest_spare(1)).sorted()
  var own = @whole.excerpt(@orders[order].ids, numbers)
  proof unused_tote_is_spare(own, numbers.find_where(number => @owners.get(number) is none))
  own_id = position(@orders[order].ids, id)
  at = own.mark_packed_weighing(own_id, weight, effort) catch TooHeavy(_) {
    fail TooHeavy { tote }  // The order's own plan has another number for it.
  }

  @merge_order(order, own, @orders[order].ids, numbers)
  numbers[at]
}

// Works as `Plan.substitute` does, among the totes of the item's order and then the spare ones. The
// substitutes belong to that order. An item of a waiting order can only be dropped.
pub fn SharedPlan.substitute(
  edit self,
  id: Int,
  substitutes: [Item],
  effort: Size = default_effort,
) -> List<Size> fails Refusal {
  claim if fails { identical(self, old self) }
  claim if (old self).order_of(id) is some(number) and (old @orders)[number].is_waiting {
    (old @whole.places)[id] is :replaced or substitutes.is_empty() or fails :left_out
  }

  claim if succeeds {
    @whole.items == old @whole.items + substitutes and @whole.places[id] == :replaced
  }

  claim if succeeds {
    result.size == substitutes.size and every offset, new in result {
      new == old @whole.items.size + offset
        and @whole.places[new] is :planned(_)
        and @order_of(new) == @order_of(id)
    }
  }

  // No other order's items move.
  claim every other, was in old @whole.places {
    (old self).order_of(other) == (old self).order_of(id) or @whole.places[other] == was
  }

  order = @order_of(id) else fail :unknown_item
  if @whole.places[id] is :replaced { fail :already_replaced }
  if @orders[order].is_waiting and not substitutes.is_empty() { fail :left_out }

  // No substitute can take more than one spare tote.
  numbers = (@totes_of(order) + @owners.lowest_spare(substitutes.size)).sorted()
  var own = @whole.excerpt(@orders[order].ids, numbers)
  _ = own.substitute(position(@orders[order].ids, id), substitutes, effort)

  new_ids = @add_items(order, substitutes)
  @merge_order(order, own, @orders[order].ids, numbers)
  new_ids
}

// Tries to empty totes within each order, and then brings on each waiting order in turn if there
// are enough spare totes for it. Each order gets the whole effort.
pub fn SharedPlan.improve(edit self, effort: Size = default_effort) {
  claim @only_rearranges(old self)

  for order in 0..@orders.size {
    if not @orders[order].is_waiting { @empty_totes(order, effort) }
  }

  for order in 0..@orders.size {
    if @orders[order].is_waiting { @bring_on(order, effort) }
  }
}

pub fn SharedPlan.cart(self) -> Cart { @whole.cart }

// Returns every order's items, indexed by id.
pub fn SharedPlan.items(self) -> [Item] { @whole.items }

// Returns each item's place, indexed by id. On a shared cart, `:no_room` means that it's waiting.
pub fn SharedPlan.places(self) -> [Place] { @whole.places }

// Whether the item is left out just because its order is waiting.
pub fn SharedPlan.is_waiting(self, id: Int) -> Bool { @whole.places.get(id) is some(:no_room) }

// Returns the ids of the items in a tote, in order.
pub fn SharedPlan.contents(self, tote: Int) -> List<Size> {
  claim lists_once(result, @whole.places.size)
  claim every id, place in @whole.places { result.has(id) == is_in(place, tote) }

  // Two customers' goods never share a tote.
  claim every a in result {
    every b in result { @order_of(a) == @order_of(b) }
  }

  order = @owner_of(tote) else return []
  @orders[order].ids.filter(id => @whole.places[id].tote() is some(number) and number == tote)
}

// Returns the ids of the items that are waiting or too big, in order.
pub fn SharedPlan.left_out(self) -> List<Size> {
  claim lists_once(result, @whole.places.size)
  claim every id, place in @places() { result.has(id) == (place is :too_big or @is_waiting(id)) }

  @whole.left_out()
}

// Returns the numbers of the totes that have any items, in order.
pub fn SharedPlan.totes_in_use(self) -> List<Size> { @whole.totes_in_use() }

// Returns the order that an item belongs to, or none if there's no such item.
pub fn SharedPlan.order_of(self, id: Int) -> Size? { @order_by_id.get(id) }

// Returns the order that a tote belongs to, or none if it's spare or there's no such tote.
pub fn SharedPlan.owner_of(self, tote: Int) -> Size? {
  claim (result is not none) == is_in_use(@whole.places, tote)

  @owners.get(tote)
}

// Returns the numbers of an order's totes, in order. An order that doesn't exist has none.
pub fn SharedPlan.totes_of(self, order: Int) -> List<Size> {
  claim is_rising(result)
  claim every tote: Size {
    result.has(tote) == (@owners.get(tote) is some(owner) and owner == order)
  }

  found = @orders.get(order) else return []
  var numbers = found.ids.filter_map(id => @whole.places[id].tote())
  prove every id, place in @whole.places {
    if place.tote() is some(tote) and @order_by_id[id] == order {
      found.ids.has(id) and numbers.has(tote)
    }
  }

  numbers.sort()
  numbers.dedup()
  numbers
}

// Returns the numbers of the orders that are waiting, in order.
pub fn SharedPlan.waiting_orders(self) -> List<Size> {
  claim lists_once(result, @orders.size)
  claim every number, order in @orders { result.has(number) == order.is_waiting }

  var numbers = List<Size>()
  for number, order in @orders {
    if order.is_waiting { numbers.push(number) }
  }

  numbers
}

// Adds items to an order, with no totes as yet, and returns their ids.
fn SharedPlan.add_items(edit self, order: Size, items: [Item]) -> List<Size> {
  proved require order < @orders.size
  claim @follows(old self) and @whole.items == old @whole.items + items
  claim result.size == items.size
    and every offset, id in result { id == old @whole.items.size + offset }
  claim @orders.size == old @orders.size and @orders[order].ids == (old @orders)[order].ids + result
  claim every number, was in old @orders { @orders[number].is_waiting == was.is_waiting }
  claim every id, place in @whole.places {
    if id < old @whole.places.size {
      place == (old @whole.places)[id]
    } else {
      (place is :too_big | :no_room) and @order_by_id[id] == order
    }
  }

  ids = List<Size>.filled_by(items.size, offset => @whole.items.size + offset)
  @whole.extend(items)
  @orders[order].ids.extend(ids)
  @order_by_id.grow_by(items.size, order)
  ids
}

// Brings a waiting order on, if there are enough spare totes.
fn SharedPlan.bring_on(edit self, order: Size, effort: Size) {
  proved require order < @orders.size
  claim @only_rearranges(old self)
  claim if (old @orders)[order].ids.size <= old @owners.spare_count {
    not @orders[order].is_waiting
  }

  claim every id, was in old @whole.places { @order_by_id[id] == order or @whole.places[id] == was }

  ids = @orders[order].ids.filter(id => @is_waiting(id))
  spare = Cart { ..@whole.cart, totes: @owners.spare_count }
  alone = pack_whole(ids.map(id => @whole.items[id]), spare, effort) else return
  @merge_order(order, alone, ids, @owners.lowest_spare(alone.totes_in_use().size))
  @orders[order].is_waiting = false
}

// Returns the places that `pack` gives with a tote for each item, if the cart has enough for those,
// and else the ones that it gives for this cart. It returns none if those leave an item with no
// room.
fn pack_whole(items: [Item], cart: Cart, effort: Size) -> Plan? {
  claim if result is some(plan) {
    plan.items == items
      and plan.cart == cart
      and every place in plan.places { place is :planned(_) | :too_big }
  }

  claim if items.size <= cart.totes { result is not none }

  var plan = starting_plan(items, cart)
  var (start, pieces) = plan.draft([])
  layout.sort_hardest_first(edit pieces)
  draft = try whole_order.pack(start.empty, cart.totes, pieces, effort)
  prove every id, place in plan.places {
    if place is :no_room { draft.holds_id(id) }
  } by {
    has_own_key(plan, id)
  }

  plan.apply_draft(draft)
  plan
}

fn SharedPlan.empty_totes(edit self, order: Size, effort: Size) {
  proved require order < @orders.size and not @orders[order].is_waiting
  claim @only_rearranges(old self)

  numbers = @totes_of(order)
  var own = @whole.excerpt(@orders[order].ids, numbers)
  own.improve(effort)
  @merge_order(order, own, @orders[order].ids, numbers)
}

// Copies in an order's own plan. Of the totes in `numbers`, those that it uses become the order's,
// and the rest are spare.
fn SharedPlan.merge_order(edit self, order: Size, own: Plan, ids: [Size], numbers: [Size]) {
  proved require @whole.can_merge(own, ids, numbers)
  proved require every id in ids { @order_by_id[id] == order }
  claim @whole.has_merged(old @whole, own, ids, numbers)
  claim @orders == old @orders and @order_by_id == old @order_by_id

  @whole.merge(own, ids, numbers)
  var is_used = List.filled(numbers.size, false)
  for done, place in own.places {
    invariant is_used.size == numbers.size
      and every at, used in is_used { used == is_in_use(own.places[..done], at) }

    if place.tote() is some(at) { is_used[at] = true }
  }

  for at, tote in numbers {
    invariant every other: Size {
      numbers.has(other) or @owners.get(other) == (old @owners).get(other)
    }

    invariant every done in 0..at {
      @owners.get(numbers[done]) == if is_used[done] { order } else { none }
    }

    @owners.set(tote, if is_used[at] { order } else { none })
  }
}

fn Plan.extend(edit self, items: [Item]) {
  claim @cart == old @cart and @items == old @items + items
  claim every id, place in @places {
    if id < old @places.size { place == (old @places)[id] } else { place is :too_big | :no_room }
  }

  new_places = starting_places(items, Scale(@cart.limits))
  proof stays_safe(self, @items + items, @places + new_places)
  @places.append(new_places)
  @items.extend(items)
}

// Returns a plan of just these items, for a cart of just these totes. It numbers both from 0.
fn Plan.excerpt(self, ids: [Size], numbers: [Size]) -> Plan {
  proved require @can_excerpt(ids, numbers)
  claim @can_merge(result, ids, numbers) and result.cart.totes == numbers.size
  claim every at, id in ids {
    result.items[at] == @items[id] and corresponds(result.places[at], @places[id], numbers)
  }

  items = ids.map(id => @items[id])
  places = ids.map(id => @places[id].renumbered(tote => position(numbers, tote)))
  prove every tote: Size { goods.is_safe(items_in(items, places, tote), @cart.limits) } by {
    excerpted_tote_is_safe(self, items, places, ids, numbers, tote)
  }

  Plan { cart: Cart { ..@cart, totes: numbers.size }, items, places }
}

// Copies in the items and places from a smaller plan, whose items are `ids` here and whose totes
// are `numbers`.
fn Plan.merge(edit self, own: Plan, ids: [Size], numbers: [Size]) {
  proved require @can_merge(own, ids, numbers)
  claim @has_merged(old self, own, ids, numbers)

  for at, id in ids {
    invariant every done in 0..at {
      @items[ids[done]] == own.items[done]
        and corresponds(own.places[done], @places[ids[done]], numbers)
    }

    @items[id] = own.items[at]
    @places[id] = own.places[at].renumbered(tote => numbers[tote])
  }

  prove every tote: Size { goods.is_safe(items_in(@items, @places, tote), @cart.limits) } by {
    merged_tote_is_safe(old self, own, @items, @places, ids, numbers, tote)
  }
}

fn Place.renumbered(self, new_number: fn(Size) -> Size) -> Place {
  match self {
    :planned(tote) => :planned(new_number(tote))
    :packed(tote) => :packed(new_number(tote))
    :too_big | :no_room | :replaced => self
  }
}
