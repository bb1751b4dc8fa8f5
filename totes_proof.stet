// Ties a plan to the layouts that its searches work on, for the claims in totes.stet.

part of totes

// The numbers are the cart's, are in order, and include every tote that's in use.
spec fn Plan.can_use(self, numbers: [Size]) -> Bool {
  is_rising(numbers)
    and (every number in numbers { number < @cart.totes })
    and every place in @places {
      if place.tote() is some(tote) { numbers.has(tote) }
    }
}

// The key is that of an item that's free to move, with that item's own measurements.
spec fn Plan.has_key(self, key: Key) -> Bool {
  key.id < @places.size
    and is_free(@places[key.id])
    and Scale(@cart.limits).measure(@items[key.id]) == key.parcel
}

// The draft is for this cart, has every item that's planned, and has only items that are free to
// move.
spec fn Plan.is_drafted_in(self, draft: Layout) -> Bool {
  draft.max_totes == @cart.totes and every key: Key {
    if not @has_key(key) {
      not draft.holds(key)
    } else if @places[key.id] is :planned(_) {
      draft.holds(key)
    }
  }
}

// Since the item isn't too big, it can be measured.
proof fn has_own_key(plan: Plan, id: Size) {
  require id < plan.places.size, is_free(plan.places[id])
  claim Scale(plan.cart.limits).measure(plan.items[id]) is some(parcel)
    and plan.has_key(Key { id, parcel })
}
