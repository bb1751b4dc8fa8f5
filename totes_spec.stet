// The terms that a plan's claims are written in. None of this is compiled.
//
// These repeat the code that they check on purpose, so that one slip can't change both.

part of totes

// No tote is over a limit, or has two goods that are incompatible.
spec fn are_totes_safe(items: [Item], places: [Place], limits: Amounts) -> Bool {
  places.size == items.size
    and every tote: Size { goods.is_safe(items_in(items, places, tote), limits) }
}

// What's planned or packed in a tote.
spec fn items_in(items: [Item], places: [Place], tote: Int) -> [Item] {
  require places.size <= items.size

  items_at(items, ids_in(places, tote))
}

// The ids of those items, each just once.
spec fn ids_in(places: [Place], tote: Int) -> [Int] {
  claim every j in 0..result.size {
    every i in 0..j { result[i] < result[j] }
  }

  claim every id in result { 0 <= id < places.size and is_in(places[id], tote) }
  claim every id, place in places {
    if is_in(place, tote) { result.has(id) }
  }

  last = places.last() else return []
  ids_in(places[..places.size - 1], tote) + if is_in(last, tote) { [places.size - 1] } else { [] }
}

spec fn is_in(place: Place, tote: Int) -> Bool {
  (place is :planned(number) | :packed(number)) and number == tote
}

spec fn is_in_use(places: [Place], tote: Int) -> Bool {
  any place in places { place.tote() is some(number) and number == tote }
}

spec fn items_at(items: [Item], ids: [Int]) -> [Item] {
  require every id in ids { 0 <= id < items.size }
  claim result.size == ids.size and every at, id in ids { result[at] == items[id] }

  last = ids.last() else return []
  items_at(items, ids[..ids.size - 1]) + [items[last]]
}

// Whatever was packed is still the same item, in the same tote.
spec fn keeps_packed(before: Plan, after: Plan) -> Bool {
  after.places.size >= before.places.size and every id, place in before.places {
    if place is :packed(_) {
      after.places[id] == place and after.items[id] == before.items[id]
    }
  }
}

// The items are the same, apart from the weight of one that has just been packed.
spec fn keeps_items(before: Plan, after: Plan) -> Bool {
  after.items.size >= before.items.size and every id, was in before.items {
    after.items[id] == was
      or (before.places[id] is :planned(_)
        and after.places[id] is :packed(_)
        and is_same_but_for_weight(after.items[id], was))
  }
}

spec fn is_same_but_for_weight(a: Item, b: Item) -> Bool {
  a.kinds == b.kinds
    and a.avoids == b.avoids
    and b.size == Amounts { ..a.size, weight: b.size.weight }
}

// The cart and the items are kept, and no item that had a tote is now left out.
spec fn leaves_none_out(before: Plan, after: Plan) -> Bool {
  after.cart == before.cart and keeps_items(before, after) and every id, place in before.places {
    if place is :planned(_) { after.places[id] is not :too_big | :no_room }
  }
}

// The item was planned, and is now packed in this tote at this weight. Every other item is the
// same, and either is where it was or has gone from one planned tote to another.
spec fn Plan.has_weighed(self, before: Plan, id: Int, weight: Size, tote: Size) -> Bool {
  before.places.get(id) is some(:planned(_))
    and @places.size == before.places.size
    and @places[id] == :packed(tote)
    and @items[id].size.weight == weight
    and is_same_but_for_weight(@items[id], before.items[id])
    and every other, was in before.places {
      other == id
        or (@items[other] == before.items[other]
          and if was is :planned(_) {
            @places[other] is :planned(_)
          } else {
            @places[other] == was
          })
    }
}

// Every id is one of the plan's, and none comes twice.
spec fn lists_once(ids: [Size], id_count: Int) -> Bool {
  is_rising(ids) and every id in ids { id < id_count }
}

spec fn is_rising(numbers: [Size]) -> Bool {
  every j in 0..numbers.size {
    every i in 0..j { numbers[i] < numbers[j] }
  }
}
