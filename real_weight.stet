// Makes room for an item whose real weight would overfill its planned tote.

part of totes

fn with_weight(item: Item, weight: Size) -> Item {
  Item { ..item, size: Amounts { ..item.size, weight } }
}

fn Plan.others_in(self, tote: Size, id: Size) -> List<Size> {
  claim lists_once(result, @places.size)
  claim every other, place in @places { result.has(other) == (other != id and is_in(place, tote)) }

  var others = @contents(tote)
  others.retain(other => other != id)
  others
}

// Returns the plan with `item` packed as item `id`, or none if it finds no room. The tote's other
// planned items are taken out, and then placed as substitutes would be.
fn Plan.with_room_made(self, id: Size, item: Item, tote: Size, effort: Size) -> Plan? {
  proved require @places.get(id) == :planned(tote) and is_same_but_for_weight(item, @items[id])
  claim if result is some(next) {
    next.cart == @cart and next.has_weighed(self, id, item.size.weight, tote)
  }

  others = @others_in(tote, id)
  packed = others.filter(other => @places[other] is :packed(_))
  if not @fits_beside(item, packed, tote) { return none }

  taken_out = others.filter(other => @places[other] is :planned(_))
  var items = @items, places = @places
  for done, out in taken_out {
    invariant places.size == @places.size and every other, was in @places {
      places[other] == if taken_out[..done].has(other) { :no_room } else { was }
    }

    places[out] = :no_room
  }

  items[id] = item
  places[id] = :packed(tote)
  proof weighed_is_safe(self, id, item, tote, packed, places)
  var next = Plan { cart: @cart, items, places }

  numbers = @totes_in_use()
  next.apply_draft(try next.search_for_all_of(taken_out, numbers, position(numbers, tote), effort))
  next
}

// Returns the plan with `item` packed as item `id` where a substitute would go, and that tote, or
// none if a substitute would be refused.
fn Plan.with_item_moved(self, id: Size, item: Item, effort: Size) -> (Plan, Size)? {
  proved require @places.get(id) is some(:planned(_)) and is_same_but_for_weight(item, @items[id])
  claim if result is some((moved, tote)) {
    moved.cart == @cart and moved.has_weighed(self, id, item.size.weight, tote)
  }

  claim if @totes_in_use().size < @cart.totes and item.size.weight <= @cart.limits.weight {
    result is not none
  }

  var next = copy self
  new_tote = next.mark_packed(next.substitute(id, [item], effort)[0]) catch _ { return none }

  // The substitute is last, so this gives it the original's id.
  proof new_id_is_safe(next, id)
  var items = next.items, places = next.places
  _ = items.swap_remove(id)
  _ = places.swap_remove(id)
  (Plan { cart: @cart, items, places }, new_tote)
}
