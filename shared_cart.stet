// Plans one cart for several customers' orders.
//
// Orders are numbered from 0, and item ids run on from one order to the next. A search only ever
// sees one order, as a `Plan` of its own for just the totes that the order may use.

part of totes

// `ids` are in rising order, and include the items that were replaced.
data Order { ids: List<Size> = [], is_waiting: Bool = true }

pub type SharedPlan {
  whole: Plan,  // It's private, since a search of it would mix the orders.
  orders: List<Order> = [],
  order_by_id: List<Size> = [],
  owners: Owners,
}

// Adds each order in turn to an empty cart, so the most urgent should come first.
pub fn pack_shared(orders: [List<Item>], cart: Cart, effort: Size = default_effort) -> SharedPlan {
  var plan = SharedPlan { whole: Plan { cart, items: [], places: [] }, owners: Owners(cart.totes) }
  for items in orders { _ = plan.add_order(items, effort) }
  plan
}

// Gives an order the next number, which it returns, and its items the next ids. It goes on if the
// cart has as many spare totes as it takes by itself, and otherwise it waits. Nothing else moves.
pub fn SharedPlan.add_order(edit self, items: [Item], effort: Size = default_effort) -> Size {
  order = @orders.size
  @orders.push(Order {})
  _ = @add_items(order, items)
  @load(order, effort)
  order
}

// Records that the shopper has put an item in its planned tote, and returns that tote.
pub fn SharedPlan.mark_packed(edit self, id: Int) -> Size fails Refusal { @whole.mark_packed(id) }

// Works as `Plan.substitute` does, among the totes of the item's order and then the spare ones. The
// substitutes belong to that order. An item of a waiting order can only be dropped.
pub fn SharedPlan.substitute(
  edit self,
  id: Int,
  substitutes: [Item],
  effort: Size = default_effort,
) -> List<Size> fails Refusal {
  order = @order_of(id) else fail :unknown_item
  if @whole.places[id] is :replaced { fail :already_replaced }
  if @orders[order].is_waiting and not substitutes.is_empty() { fail :left_out }

  // No substitute can take more than one spare tote.
  numbers = (@totes_of(order) + @owners.lowest_spare(substitutes.size)).sorted()
  var own = @whole.excerpt(@orders[order].ids, numbers)
  _ = own.substitute(position(@orders[order].ids, id), substitutes, effort)

  new_ids = @add_items(order, substitutes)
  @adopt(order, own, @orders[order].ids, numbers)
  new_ids
}

// Tries to empty totes within each order, and then brings on each waiting order in turn if there
// are enough spare totes for it. Each order gets the whole effort.
pub fn SharedPlan.improve(edit self, effort: Size = default_effort) {
  for order in 0..@orders.size {
    if not @orders[order].is_waiting { @empty_totes(order, effort) }
  }

  for order in 0..@orders.size {
    if @orders[order].is_waiting { @load(order, effort) }
  }
}

pub fn SharedPlan.cart(self) -> Cart { @whole.cart }

// Returns every order's items, indexed by id.
pub fn SharedPlan.items(self) -> [Item] { @whole.items }

// Returns each item's place, indexed by id. On a shared cart, `:no_room` means that it's waiting.
pub fn SharedPlan.places(self) -> [Place] { @whole.places }

// Whether the item is left out just because its order is waiting.
pub fn SharedPlan.is_waiting(self, id: Int) -> Bool { @whole.places.get(id) is some(:no_room) }

// Returns the ids of the items in a tote, in order.
pub fn SharedPlan.contents(self, tote: Int) -> List<Size> {
  order = @owner_of(tote) else return []
  @orders[order].ids.filter(id => @whole.places[id].tote() is some(number) and number == tote)
}

// Returns the ids of the items that are waiting or too big, in order.
pub fn SharedPlan.left_out(self) -> List<Size> { @whole.left_out() }

// Returns the numbers of the totes that have any items, in order.
pub fn SharedPlan.totes_in_use(self) -> List<Size> { @whole.totes_in_use() }

// Returns the order that an item belongs to, or none if there's no such item.
pub fn SharedPlan.order_of(self, id: Int) -> Size? { @order_by_id.get(id) }

// Returns the order that a tote belongs to, or none if it's spare or there's no such tote.
pub fn SharedPlan.owner_of(self, tote: Int) -> Size? { @owners.get(tote) }

// Returns the numbers of an order's totes, in order. An order that doesn't exist has none.
pub fn SharedPlan.totes_of(self, order: Int) -> List<Size> {
  found = @orders.get(order) else return []
  var numbers = found.ids.filter_map(id => @whole.places[id].tote())
  numbers.sort()
  numbers.dedup()
  numbers
}

// Returns the numbers of the orders that are waiting, in order.
pub fn SharedPlan.waiting_orders(self) -> List<Size> {
  var numbers = List<Size>()
  for number, order in @orders {
    if order.is_waiting { numbers.push(number) }
  }

  numbers
}

// Adds items to an order, with no totes as yet, and returns their ids.
fn SharedPlan.add_items(edit self, order: Size, items: [Item]) -> List<Size> {
  ids = List<Size>.filled_by(items.size, offset => @whole.items.size + offset)
  @whole.extend(items)
  @orders[order].ids.extend(ids)
  @order_by_id.grow_by(items.size, order)
  ids
}

// Brings a waiting order on, if there are enough spare totes.
fn SharedPlan.load(edit self, order: Size, effort: Size) {
  ids = @orders[order].ids.filter(id => @is_waiting(id))
  alone = pack(ids.map(id => @whole.items[id]), Cart { ..@whole.cart, totes: ids.size }, effort)
  need = alone.totes_in_use().size
  if need > @owners.spare_count { return }

  @adopt(order, alone, ids, @owners.lowest_spare(need))
  @orders[order].is_waiting = false
}

fn SharedPlan.empty_totes(edit self, order: Size, effort: Size) {
  numbers = @totes_of(order)
  var own = @whole.excerpt(@orders[order].ids, numbers)
  own.improve(effort)
  @adopt(order, own, @orders[order].ids, numbers)
}

// Takes on an order's own plan. Of the totes in `numbers`, those that it uses become the order's,
// and the rest are spare.
fn SharedPlan.adopt(edit self, order: Size, own: Plan, ids: [Size], numbers: [Size]) {
  @whole.merge(own, ids, numbers)
  var is_used = List.filled(numbers.size, false)
  for place in own.places {
    if place.tote() is some(at) { is_used[at] = true }
  }

  for at, tote in numbers {
    @owners.set(tote, if is_used[at] { order } else { none })
  }
}

fn Plan.extend(edit self, items: [Item]) {
  scale = Scale(@cart.limits)
  @places.append(items.map(item => starting_place(item, scale)))
  @items.extend(items)
}

// Returns a plan of just these items, for a cart of just these totes. It numbers both from 0.
fn Plan.excerpt(self, ids: [Size], numbers: [Size]) -> Plan {
  items = ids.map(id => @items[id])
  places = ids.map(id => @places[id].renumbered(tote => position(numbers, tote)))
  Plan { cart: Cart { ..@cart, totes: numbers.size }, items, places }
}

// Copies in the places from a smaller plan, whose items are `ids` here and whose totes are
// `numbers`.
fn Plan.merge(edit self, own: Plan, ids: [Size], numbers: [Size]) {
  for at, id in ids {
    @places[id] = own.places[at].renumbered(tote => numbers[tote])
  }
}

fn Place.renumbered(self, new_number: fn(Size) -> Size) -> Place {
  match self {
    :planned(tote) => :planned(new_number(tote))
    :packed(tote) => :packed(new_number(tote))
    :too_big | :no_room | :replaced => self
  }
}
