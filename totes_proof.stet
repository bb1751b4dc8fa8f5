// Ties a plan to the layouts that its searches work on, for the claims in totes.stet.

part of totes

// The numbers are the cart's, are in order, and include every tote that's in use.
spec fn Plan.can_use(self, numbers: [Size]) -> Bool {
  is_rising(numbers)
    and (every number in numbers { number < @cart.totes })
    and every place in @places {
      if place.tote() is some(tote) { numbers.has(tote) }
    }
}

// The key is that of an item that's free to move, with that item's own measurements.
spec fn Plan.has_key(self, key: Key) -> Bool {
  key.id < @places.size
    and is_free(@places[key.id])
    and Scale(@cart.limits).measure(@items[key.id]) == key.parcel
}

// The draft is for this cart and what's packed on it, has every item that's planned, and has only
// items that are free to move.
spec fn Plan.is_drafted_in(self, draft: Layout) -> Bool {
  draft.max_totes == @cart.totes and @has_bases_in(draft) and every key: Key {
    if not @has_key(key) {
      not draft.holds(key)
    } else if @places[key.id] is :planned(_) {
      draft.holds(key)
    }
  }
}

spec fn are_by_id(pieces: [Piece]) -> Bool {
  every j in 0..pieces.size {
    every i in 0..j { pieces[i].id < pieces[j].id }
  }
}

proof fn stay_by_id(before: [Piece], after: [Piece]) {
  require are_by_id(before), after.map(piece => piece.id) == before.map(piece => piece.id)
  claim are_by_id(after)
}

// Since the item isn't too big, it can be measured.
proof fn has_own_key(plan: Plan, id: Size) {
  require id < plan.places.size, is_free(plan.places[id])
  claim Scale(plan.cart.limits).measure(plan.items[id]) is some(parcel)
    and plan.has_key(Key { id, parcel })
}

// Whatever is safe together is still safe with some of it taken out.
proof fn fewer_are_safe(items: [Item], few: [Int], many: [Int], limits: Amounts) {
  require every id in many { 0 <= id < items.size }
  require every id in few { many.has(id) }
  require every j in 0..few.size {
    every i in 0..j { few[i] != few[j] }
  }

  require goods.is_safe(items_at(items, many), limits)
  claim goods.is_safe(items_at(items, few), limits)

  fewer_add_up_to_less(items, few, many, item => item.size.weight)
  fewer_add_up_to_less(items, few, many, item => item.size.bulk)
  fewer_add_up_to_less(items, few, many, item => item.size.chilled)
  fewer_add_up_to_less(items, few, many, item => item.size.fragile)
  prove every a in many {
    every b in many { a == b or goods.can_share(items[a], items[b]) }
  }
}

proof fn fewer_add_up_to_less(items: [Item], few: [Int], many: [Int], amount: fn(Item) -> Int) {
  require every id in many { 0 <= id < items.size }
  require every id in few { many.has(id) }
  require every j in 0..few.size {
    every i in 0..j { few[i] != few[j] }
  }

  require every item in items { amount(item) >= 0 }
  claim items_at(items, few).sum(amount) <= items_at(items, many).sum(amount)
  decreases few.size

  if few.last() is some(last) and many.find(last) is some(at) {
    fewer_add_up_to_less(items, few[..few.size - 1], many.without(at), amount)
    prove items_at(items, many.without(at)) == items_at(items, many).without(at)
  }
}

// Those of the ids whose items are in a tote.
spec fn those_in(places: [Place], ids: [Size], tote: Int) -> [Int] {
  require every id in ids { id < places.size }
  claim every id in result { 0 <= id < places.size }
  claim if every id in ids { is_in(places[id], tote) } { result == ids.map(id => Int(id)) }

  last = ids.last() else return []
  those_in(places, ids[..ids.size - 1], tote)
    + if is_in(places[last], tote) { [Int(last)] } else { [] }
}

// Picking from every id in turn finds just what `ids_in` does.
proof fn none_is_missed(places: [Place], ids: [Size], tote: Int) {
  require ids.size <= places.size, every at, id in ids { id == at }
  claim those_in(places, ids, tote) == ids_in(places[..ids.size], tote)

  if ids.size > 0 { none_is_missed(places, ids[..ids.size - 1], tote) }
}

// The ids of what's packed in a tote, which a search starts from.
spec fn packed_in(places: [Place], tote: Int) -> [Int] {
  claim every id in result { 0 <= id < places.size and is_packed_in(places[id], tote) }
  claim every id, place in places {
    if is_packed_in(place, tote) { result.has(id) }
  }

  last = places.last() else return []
  packed_in(places[..places.size - 1], tote)
    + if is_packed_in(last, tote) { [places.size - 1] } else { [] }
}

spec fn is_packed_in(place: Place, tote: Int) -> Bool {
  place is :packed(number) and number == tote
}

// The ids of the pieces in the tote at `at`, in the order that they went in.
spec fn placed_in(placed: [Placed], at: Int) -> [Int] {
  claim every id in result {
    any each in placed { each.piece.id == id }
  }

  claim every each in placed {
    if each.at == at { result.has(each.piece.id) }
  }

  last = placed.last() else return []
  placed_in(placed[..placed.size - 1], at) + if last.at == at { [Int(last.piece.id)] } else { [] }
}

// The tote's base is what its packed items leave.
spec fn Plan.has_base(self, tote: Tote) -> Bool {
  Scale(@cart.limits).has_let_in(tote.base, items_at(@items, packed_in(@places, tote.number)))
}

// The draft has every tote with packed items, and starts from the room that they leave.
spec fn Plan.has_bases_in(self, draft: Layout) -> Bool {
  draft.empty == Scale(@cart.limits).empty_room()
    and (every tote in draft.totes {
      if tote.has_packed { @has_base(tote) }
    })
    and every place in @places {
      if place is :packed(number) {
        any tote in draft.totes { tote.has_packed and tote.number == number }
      }
    }
}

// A change is safe if it puts nothing new in any tote.
proof fn stays_safe(plan: Plan, items: [Item], places: [Place]) {
  require plan.items.is_prefix_of(items), places.size == items.size
  require every id, place in places {
    place.tote() is none or (id < plan.places.size and place.tote() == plan.places[id].tote())
  }

  claim are_totes_safe(items, places, plan.cart.limits)

  prove every tote: Size {
    goods.is_safe(items_in(items, places, tote), plan.cart.limits)
  } by {
    fewer_are_safe(items, ids_in(places, tote), ids_in(plan.places, tote), plan.cart.limits)
  }
}

proof fn one_more_is_safe(plan: Plan, id: Size, new_tote: Size) {
  require id < plan.places.size
  require goods.is_safe(
    items_in(plan.items, plan.places, new_tote) + [plan.items[id]],
    plan.cart.limits,
  )
  claim are_totes_safe(
    plan.items,
    plan.places.with_item_at(id, :planned(new_tote)),
    plan.cart.limits,
  )

  places = plan.places.with_item_at(id, :planned(new_tote))
  prove every tote: Size {
    goods.is_safe(items_in(plan.items, places, tote), plan.cart.limits)
  } by {
    many = ids_in(plan.places, tote) + if tote == new_tote { [Int(id)] } else { [] }
    fewer_are_safe(plan.items, ids_in(places, tote), many, plan.cart.limits)
  }
}

// What's safe beside an item is still safe if that item is lighter.
proof fn lighter_is_safe(plan: Plan, id: Size, item: Item, tote: Size, others: [Size]) {
  require id < plan.places.size, is_in(plan.places[id], tote)
  require is_same_but_for_weight(item, plan.items[id]), lists_once(others, plan.places.size)
  require every other in others { other != id and is_in(plan.places[other], tote) }
  claim if item.size.weight <= plan.items[id].size.weight {
    goods.is_safe(others.map(other => plan.items[other]) + [item], plan.cart.limits)
  }

  ids = others.map(other => Int(other)) + [Int(id)]
  fewer_are_safe(plan.items, ids, ids_in(plan.places, tote), plan.cart.limits)
  prove items_at(plan.items, ids) == others.map(other => plan.items[other]) + [plan.items[id]]
}

// An item can change if it's then safe beside all that stays in its tote, and no tote gains any.
proof fn weighed_is_safe(
  plan: Plan,
  id: Size,
  item: Item,
  own_tote: Size,
  others: [Size],
  places: [Place],
) {
  require places.size == plan.places.size, id < places.size, places[id] == :packed(own_tote)
  require every other in others { other < places.size and other != id }
  require every other, place in places {
    (place.tote() is none or place.tote() == plan.places[other].tote())
      and (other == id or not is_in(place, own_tote) or others.has(other))
  }

  require goods.is_safe(others.map(other => plan.items[other]) + [item], plan.cart.limits)
  claim are_totes_safe(plan.items.with_item_at(id, item), places, plan.cart.limits)

  items = plan.items.with_item_at(id, item)
  prove every tote: Size {
    goods.is_safe(items_in(items, places, tote), plan.cart.limits)
  } by {
    if tote == own_tote {
      many = others.map(other => Int(other)) + [Int(id)]
      prove items_at(items, many) == others.map(other => plan.items[other]) + [item]
      fewer_are_safe(items, ids_in(places, tote), many, plan.cart.limits)
    } else {
      fewer_are_safe(plan.items, ids_in(places, tote), ids_in(plan.places, tote), plan.cart.limits)
      prove items_in(items, places, tote) == items_in(plan.items, places, tote)
    }
  }
}

// The last item can take another's id, if that other is removed.
proof fn new_id_is_safe(plan: Plan, id: Size) {
  require id < plan.places.size
  claim are_totes_safe(plan.items.swap_removed(id), plan.places.swap_removed(id), plan.cart.limits)

  (items, places) = (plan.items.swap_removed(id), plan.places.swap_removed(id))
  prove every tote: Size {
    goods.is_safe(items_in(items, places, tote), plan.cart.limits)
  } by {
    old_ids = ids_in(places, tote).map(each => if each == id { Int(places.size) } else { each })
    fewer_are_safe(plan.items, old_ids, ids_in(plan.places, tote), plan.cart.limits)
  }
}

// Each of a tote's pieces went through the fit test, after the items in `first`.
proof fn pieces_are_let_in(plan: Plan, base: Room, first: [Int], placed: [Placed], at: Int) {
  require every id in first { 0 <= id < plan.items.size }
  require every each in placed { plan.has_key(each.piece.key()) }
  require Scale(plan.cart.limits).has_let_in(base, items_at(plan.items, first))
  claim if layout.room_left(base, placed, at) is some(room) {
    Scale(plan.cart.limits).has_let_in(room, items_at(plan.items, first + placed_in(placed, at)))
  }

  last = placed.last() else return
  earlier = placed[..placed.size - 1]
  pieces_are_let_in(plan, base, first, earlier, at)
  if last.at == at
      and layout.room_left(base, earlier, at) is some(room)
      and room.fits(last.piece.parcel) {
    held = items_at(plan.items, first + placed_in(earlier, at))
    fit.lets_in_another(
      Scale(plan.cart.limits),
      room,
      held,
      last.piece.parcel,
      plan.items[last.piece.id],
    )
  }
}

// A tote is safe if all that's in it is either packed there, or put there by the draft.
proof fn drafted_tote_is_safe(plan: Plan, draft: Layout, places: [Place], number: Size) {
  require plan.is_drafted_in(draft), places.size == plan.places.size
  require every id, place in places {
    if is_in(place, number) {
      plan.places[id] == :packed(number) or any each in draft.placed {
        each.piece.id == id and draft.totes[each.at].number == number
      }
    }
  }

  claim goods.is_safe(items_in(plan.items, places, number), plan.cart.limits)

  if draft.totes.find_where(tote => tote.number == number) is some(at) {
    packed = packed_in(plan.places, number)
    pieces_are_let_in(plan, draft.totes[at].base, packed, draft.placed, at)
    fewer_are_safe(
      plan.items,
      ids_in(places, number),
      packed + placed_in(draft.placed, at),
      plan.cart.limits,
    )
  }
}
