// Ties a shared cart's plan to each order's own, for the claims in shared_cart.stet.

part of totes

// The items and orders are the same, and no order has been split or gone back to waiting. Planned
// items may have moved, and waiting ones may have come on.
spec fn SharedPlan.only_rearranges(self, before: SharedPlan) -> Bool {
  @whole.cart == before.whole.cart
    and @whole.items == before.whole.items
    and @order_by_id == before.order_by_id
    and @orders.size == before.orders.size
    and (every number, was in before.orders { was.is_waiting or not @orders[number].is_waiting })
    and (not before.has_whole_orders() or @has_whole_orders())
    and every id, was in before.whole.places {
      @whole.places[id] == was or (is_free(was) and @whole.places[id] is :planned(_))
    }
}

// It's the same place, given that tote `at` of the order's own plan is the cart's `numbers[at]`.
spec fn corresponds(own: Place, place: Place, numbers: [Size]) -> Bool {
  match own {
    :planned(at) => at < numbers.size and place == :planned(numbers[at])
    :packed(at) => at < numbers.size and place == :packed(numbers[at])
    :too_big | :no_room | :replaced => place == own
  }
}

// These items are in no other totes, and these totes have no other items.
spec fn Plan.can_excerpt(self, ids: [Size], numbers: [Size]) -> Bool {
  lists_once(ids, @places.size)
    and lists_once(numbers, @cart.totes)
    and every id, place in @places {
      if place.tote() is some(tote) { numbers.has(tote) == ids.has(id) }
    }
}

// `own` is a plan of as many items, for just those totes.
spec fn Plan.can_merge(self, own: Plan, ids: [Size], numbers: [Size]) -> Bool {
  @can_excerpt(ids, numbers) and own.cart.limits == @cart.limits and own.items.size == ids.size
}

// The items in `ids` are as and where `own` has them, and nothing else has changed.
spec fn Plan.has_merged(self, before: Plan, own: Plan, ids: [Size], numbers: [Size]) -> Bool {
  @cart == before.cart
    and @places.size == before.places.size
    and own.places.size == ids.size
    and (every at, id in ids {
      id < @places.size
        and @items[id] == own.items[at]
        and corresponds(own.places[at], @places[id], numbers)
    })
    and every id, was in before.places {
      ids.has(id) or (@items[id] == before.items[id] and @places[id] == was)
    }
}

// A cart with an empty tote has fewer in use than it carries.
proof fn unused_tote_is_spare(plan: Plan, unused: Size?) {
  require if unused is some(tote) { tote < plan.cart.totes and not is_in_use(plan.places, tote) }
  claim unused is none or plan.totes_in_use().size < plan.cart.totes

  if unused is some(tote) {
    pigeonhole_in_range(plan.totes_in_use() + [tote], number => number, 0, plan.cart.totes)
  }
}

// Each of an excerpt's totes has the items of one of the plan's.
proof fn excerpted_tote_is_safe(
  plan: Plan,
  items: [Item],
  places: [Place],
  ids: [Size],
  numbers: [Size],
  tote: Size,
) {
  require lists_once(ids, plan.places.size), items.size == ids.size, places.size == ids.size
  require every at, id in ids {
    items[at] == plan.items[id] and corresponds(places[at], plan.places[id], numbers)
  }

  claim goods.is_safe(items_in(items, places, tote), plan.cart.limits)

  if numbers.get(tote) is some(number) {
    held = ids_in(places, tote).map(at => Int(ids[at]))
    fewer_are_safe(plan.items, held, ids_in(plan.places, number), plan.cart.limits)
    prove items_at(plan.items, held) == items_in(items, places, tote)
  }
}

// After a merge, a tote either has the items of one of `own`'s, or only those that it had before.
proof fn merged_tote_is_safe(
  before: Plan,
  own: Plan,
  items: [Item],
  places: [Place],
  ids: [Size],
  numbers: [Size],
  tote: Size,
) {
  require before.can_merge(own, ids, numbers), places.size == before.places.size
  require items.size == places.size
  require every at, id in ids {
    items[id] == own.items[at] and corresponds(own.places[at], places[id], numbers)
  }

  require every id, was in before.places {
    ids.has(id) or (items[id] == before.items[id] and places[id] == was)
  }

  claim goods.is_safe(items_in(items, places, tote), before.cart.limits)

  if numbers.find(tote) is some(own_tote) {
    prove every id in ids_in(places, tote) { ids.has(id) }
    held = ids_in(places, tote).map(id => index_in(ids, id))
    fewer_are_safe(own.items, held, ids_in(own.places, own_tote), before.cart.limits)
    prove items_at(own.items, held) == items_in(items, places, tote)
  } else {
    prove items_in(items, places, tote) == items_in(before.items, places, tote)
    fewer_are_safe(
      before.items,
      ids_in(places, tote),
      ids_in(before.places, tote),
      before.cart.limits,
    )
  }
}

spec fn index_in(ids: [Size], id: Int) -> Int { ids.find_where(each => each == id) else ids.size }
