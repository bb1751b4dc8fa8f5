// Finds totes for a plan's items.
//
// The searches in src/ know nothing of plans or real units. So a plan is turned into a draft, which
// is a `Layout` of packed words, a search works on that, and the draft is then applied to the plan.

part of totes

fn Plan.search(self, effort: Size) -> Layout {
  claim @is_drafted_in(result)
  claim if @totes_in_use().size + @places.size <= @cart.totes {
    every id, place in @places {
      if place is :no_room { result.holds_id(id) }
    }
  }

  var (draft, unplaced) = @draft(@totes_in_use(), 0)
  prove every piece in unplaced {
    has_piece(unplaced, piece.key()) and @places[piece.id] is :no_room
  }

  prove every each in draft.placed {
    draft.holds(each.piece.key()) and @places[each.piece.id] is :planned(_)
  }

  loading.load(edit draft, unplaced, effort)
  prove every id, place in @places {
    if place is :no_room and @totes_in_use().size + @places.size <= @cart.totes {
      draft.holds_id(id)
    }
  } by {
    has_own_key(self, id)
  }

  draft
}

// Returns a layout that adds all the items from `first_id` on, and no others, or none if it finds
// no room for them.
fn Plan.search_for(self, first_id: Size, numbers: [Size], home: Size?, effort: Size) -> Layout? {
  proved require @can_use(numbers)
  claim if result is some(draft) {
    @is_drafted_in(draft) and every id, place in @places {
      if place is :no_room { draft.holds_id(id) == (id >= first_id) }
    }
  }

  claim if result is none { max(@places.size - first_id, 0) > @cart.totes - numbers.size }

  var (draft, unplaced) = @draft(numbers, first_id)
  var searcher = Search(effort)
  if not searcher.add_all(edit draft, unplaced, home) { return none }
  prove every id, place in @places {
    if place is :no_room and id >= first_id { draft.holds_id(id) }
  } by {
    has_own_key(self, id)
  }

  prove every each in draft.placed {
    draft.holds(each.piece.key())
      and (each.piece.id >= first_id or @places[each.piece.id] is :planned(_))
  }

  draft
}

// Returns a layout that adds all the items that were planned in `before` and now have no room, and
// no others, or none if it finds no room for them.
fn Plan.search_again(self, before: [Place], numbers: [Size], home: Size, effort: Size) -> Layout? {
  proved require @can_use(numbers) and before.size == @places.size
  claim if result is some(draft) {
    @is_drafted_in(draft) and every id, place in @places {
      if place is :no_room { draft.holds_id(id) == (before[id] is :planned(_)) }
    }
  }

  var (draft, unplaced) = @draft(numbers, 0)
  unplaced.retain(piece => before[piece.id] is :planned(_))
  prove every piece in unplaced { has_piece(unplaced, piece.key()) and @has_key(piece.key()) }
  var searcher = Search(effort)
  if not searcher.add_all(edit draft, unplaced, home) { return none }
  prove every id, place in @places {
    if place is :no_room and before[id] is :planned(_) { draft.holds_id(id) }
  } by {
    has_own_key(self, id)
  }

  prove every each in draft.placed {
    draft.holds(each.piece.key())
      and (before[each.piece.id] is :planned(_) or @places[each.piece.id] is :planned(_))
  }

  draft
}

// Returns a layout of these totes, and the pieces for the items from `first_id` on that have no
// room, hardest first.
fn Plan.draft(self, numbers: [Size], first_id: Size) -> (Layout, List<Piece>) {
  proved require @can_use(numbers)
  claim @is_drafted_in(result.0)
  claim every key: Key {
    if result.0.holds(key) { @places[key.id] is :planned(_) }
  }

  claim every key: Key {
    has_piece(result.1, key)
      == (@has_key(key) and @places[key.id] is :no_room and key.id >= first_id)
  }

  claim result.0.totes.size == numbers.size and result.1.size <= max(@places.size - first_id, 0)

  scale = Scale(@cart.limits)
  empty = scale.empty_room()
  var in_use = numbers.map(number => Tote { number, has_packed: false, base: empty })
  var loose = List<Piece>()
  loose.reserve(@places.size)
  for id, place in @places {
    invariant in_use.size == numbers.size and every at, tote in in_use {
      tote.number == numbers[at]
        and (tote.has_packed
          or (tote.base == empty and packed_in(@places[..id], tote.number).size == 0))
        and scale.has_let_in(tote.base, items_at(@items, packed_in(@places[..id], tote.number)))
    }

    invariant every key: Key { has_piece(loose, key) == (key.id < id and @has_key(key)) }

    match place {
      :packed(tote) => {
        (at, parcel) = (position(numbers, tote), parcel_of(@items[id], scale))
        spec held = items_at(@items, packed_in(@places[..id], tote))
        proof fit.lets_in_another(scale, in_use[at].base, held, parcel, @items[id])
        in_use[at].add_packed(parcel)
      }
      :planned(_) | :no_room => loose.push(Piece { id, parcel: parcel_of(@items[id], scale) })
      :too_big | :replaced => {}
    }
  }

  prove loose.map(piece => piece.id).count(id => id >= first_id) <= max(@places.size - first_id, 0)
  layout.rank(edit loose, empty)
  prove every at in 0..numbers.size { at <= numbers[at] }
  var draft = Layout(empty, @cart.totes, in_use, loose.size)
  for done, piece in loose {
    invariant every key: Key {
      draft.holds(key) == (has_piece(loose[..done], key) and @places[key.id] is :planned(_))
    }

    if @places[piece.id] is :planned(tote) { draft.add(piece, position(numbers, tote)) }
  }

  loose.retain(piece => piece.id >= first_id)
  loose.retain(piece => @places[piece.id] is :no_room)
  layout.sort_hardest_first(edit loose)
  (draft, loose)
}

// Gives each item that's free to move the tote that it has in the draft.
fn Plan.adopt(edit self, draft: Layout) {
  proved require @is_drafted_in(draft)
  claim @items == old @items and @cart == old @cart
  claim every id, was in old @places {
    if not is_free(was) {
      @places[id] == was
    } else if draft.holds_id(id) {
      @places[id] is :planned(_)
    } else {
      was is :no_room and @places[id] is :no_room
    }
  }

  prove every id, place in @places {
    if place is :planned(_) { draft.holds_id(id) }
  } by {
    has_own_key(self, id)
  }

  for id, found in draft.totes_by_id(@places.size) {
    if is_free(@places[id]) {
      @places[id] = if found is some(tote) { :planned(tote) } else { :no_room }
    }
  }

  prove every tote: Size { goods.is_safe(items_in(@items, @places, tote), @cart.limits) } by {
    drafted_tote_is_safe(old self, draft, @places, tote)
  }
}

fn is_free(place: Place) -> Bool { place is :planned(_) | :no_room }

// Returns the tote that a search would give the item, if nothing has to move. That's the one at
// `home` in the numbers, or else the first with room.
fn Plan.tote_with_room(self, item: Item, numbers: [Size], home: Size?) -> Size? {
  proved require @can_use(numbers)
  claim if result is some(tote) {
    numbers.has(tote) and goods.is_safe(items_in(@items, @places, tote) + [item], @cart.limits)
  }

  scale = Scale(@cart.limits)
  var rooms = List.filled(numbers.size, scale.empty_room())
  for id, place in @places {
    invariant rooms.size == numbers.size and every at, room in rooms {
      scale.has_let_in(room, items_in(@items, @places[..id], numbers[at]))
    }

    at = position(numbers, place.tote() else continue)
    other = parcel_of(@items[id], scale)
    spec held = items_in(@items, @places[..id], numbers[at])
    proof fit.lets_in_another(scale, rooms[at], held, other, @items[id])
    rooms[at] = rooms[at].after(other) else panic("an item doesn't fit its tote")
  }

  parcel = parcel_of(item, scale)
  at = if home is some(own) and rooms[own].fits(parcel) {
    own
  } else {
    try rooms.find_where(room => room.fits(parcel))
  }

  proof fit.lets_in_another(scale, rooms[at], items_in(@items, @places, numbers[at]), parcel, item)
  numbers[at]
}

// Whether the item can share a tote with these others. Adding up real units wouldn't do, since a
// later search has to get them all past the fit test, with their sizes rounded up.
fn Plan.fits_beside(self, item: Item, others: [Size]) -> Bool {
  claim if result {
    goods.is_safe(others.map(id => @items[id]) + [item], @cart.limits)
  }

  scale = Scale(@cart.limits)
  var room = scale.empty_room()
  for done, id in others {
    other = parcel_of(@items[id], scale)
    spec held = others[..done].map(each => @items[each])
    proof fit.lets_in_another(scale, room, held, other, @items[id])
    room = room.after(other) else panic("an item doesn't fit its tote")
  }

  parcel = scale.measure(item) else return false
  proof fit.lets_in_another(scale, room, others.map(id => @items[id]), parcel, item)
  room.fits(parcel)
}

fn position(numbers: [Size], tote: Size) -> Size {
  claim if is_rising(numbers) and numbers.has(tote) { numbers.get(result) == tote }

  if numbers.get(tote) == tote { return tote }  // There are seldom any gaps.
  numbers.partition_point(number => number < tote)
}

fn parcel_of(item: Item, scale: Scale) -> Parcel {
  scale.measure(item) else panic("an item that's too big wasn't marked as such")
}
