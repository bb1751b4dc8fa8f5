// Finds totes for a plan's items.
//
// The searches in src/ know nothing of plans or real units. So a plan is turned into a draft, which
// is a `Layout` of packed words, a search works on that, and the draft is then applied to the plan.

part of totes

fn starting_plan(items: [Item], cart: Cart) -> Plan {
  claim result.items == items and result.cart == cart
  claim every place in result.places { place is :too_big | :no_room }

  Plan { cart, items, places: starting_places(items, Scale(cart.limits)) }
}

// A new item has no room until a search finds it some, and one that's too big never will.
fn starting_places(items: [Item], scale: Scale) -> List<Place> {
  items.map(item => if scale.measure(item) is none { Place.too_big } else { Place.no_room })
}

// Returns a draft that adds as many as it can of the items that have no room. If that's all of
// them, it goes on to empty totes.
fn Plan.search_for_most(self, effort: Size) -> Layout {
  claim @is_drafted_in(result)
  claim if @totes_in_use().size + @places.size <= @cart.totes {
    every id, place in @places {
      if place is :no_room { result.holds_id(id) }
    }
  }

  var (draft, unplaced) = @draft(@totes_in_use())
  layout.sort_hardest_first(edit unplaced)
  prove every piece in unplaced {
    has_piece(unplaced, piece.key()) and @places[piece.id] is :no_room
  }

  prove every each in draft.placed {
    draft.holds(each.piece.key()) and @places[each.piece.id] is :planned(_)
  }

  loading.fill_cart(edit draft, unplaced, effort)
  prove every id, place in @places {
    if place is :no_room and @totes_in_use().size + @places.size <= @cart.totes {
      draft.holds_id(id)
    }
  } by {
    has_own_key(self, id)
  }

  draft
}

// Returns a draft that adds just these left-out items, or none unless it finds room for them all.
// Each tries the tote at `home` in the numbers first, and a spare tote last.
fn Plan.search_for_all_of(
  self,
  ids: [Size],
  numbers: [Size],
  home: Size?,
  effort: Size,
) -> Layout? {
  proved require @can_use(numbers) and every id in ids { @places.get(id) is some(:no_room) }
  claim if result is some(draft) {
    @is_drafted_in(draft) and every id, place in @places {
      if place is :no_room { draft.holds_id(id) == ids.has(id) }
    }
  }

  claim if result is none { ids.size > @cart.totes - numbers.size }

  var (draft, unplaced) = @draft(numbers)
  prove every id in ids { layout.has_id(unplaced, id) } by { has_own_key(self, id) }
  var pieces = pieces_for(ids, unplaced)
  layout.sort_hardest_first(edit pieces)
  var searcher = Search(effort)
  if not searcher.add_all(edit draft, pieces, home) { return none }
  prove every id in ids { draft.holds_id(id) } by { has_own_key(self, id) }
  prove every each in draft.placed {
    draft.holds(each.piece.key())
      and (ids.has(each.piece.id) or @places[each.piece.id] is :planned(_))
  }

  draft
}

fn pieces_for(ids: [Size], pieces: [Piece]) -> List<Piece> {
  proved require are_by_id(pieces) and every id in ids { layout.has_id(pieces, id) }
  claim result.size == ids.size
  claim every key: Key {
    has_piece(result, key) == (has_piece(pieces, key) and ids.has(key.id))
  }

  ids.map(id => pieces[pieces.partition_point(piece => piece.id < id)])
}

// Returns a layout of these totes, and the pieces for the items that have no room, in order of id.
fn Plan.draft(self, numbers: [Size]) -> (Layout, List<Piece>) {
  proved require @can_use(numbers)
  claim @is_drafted_in(result.0)
  claim every key: Key {
    if result.0.holds(key) { @places[key.id] is :planned(_) }
  }

  claim every key: Key {
    has_piece(result.1, key) == (@has_key(key) and @places[key.id] is :no_room)
  }

  claim result.0.totes.size == numbers.size and result.1.size <= @places.size
  claim are_by_id(result.1)

  scale = Scale(@cart.limits)
  empty = scale.empty_room()
  var in_use = numbers.map(number => Tote { number, has_packed: false, base: empty })
  var loose = List<Piece>()
  loose.reserve(@places.size)
  for id, place in @places {
    invariant in_use.size == numbers.size and every at, tote in in_use {
      tote.number == numbers[at]
        and (tote.has_packed
          or (tote.base == empty and packed_in(@places[..id], tote.number).size == 0))
        and scale.has_let_in(tote.base, items_at(@items, packed_in(@places[..id], tote.number)))
    }

    invariant every key: Key { has_piece(loose, key) == (key.id < id and @has_key(key)) }
    invariant are_by_id(loose) and every piece in loose { piece.id < id }

    match place {
      :packed(tote) => {
        (at, parcel) = (position(numbers, tote), parcel_of(@items[id], scale))
        spec held = items_at(@items, packed_in(@places[..id], tote))
        proof fit.lets_in_another(scale, in_use[at].base, held, parcel, @items[id])
        in_use[at].add_packed(parcel)
      }
      :planned(_) | :no_room => loose.push(Piece { id, parcel: parcel_of(@items[id], scale) })
      :too_big | :replaced => {}
    }
  }

  spec unranked = loose
  layout.rank(edit loose, empty)
  proof stay_by_id(unranked, loose)
  prove every at in 0..numbers.size { at <= numbers[at] }
  var draft = Layout(empty, @cart.totes, in_use, loose.size)
  for done, piece in loose {
    invariant every key: Key {
      draft.holds(key) == (has_piece(loose[..done], key) and @places[key.id] is :planned(_))
    }

    if @places[piece.id] is :planned(tote) { draft.add(piece, position(numbers, tote)) }
  }

  loose.retain(piece => @places[piece.id] is :no_room)
  (draft, loose)
}

// Gives each item that's free to move the tote that it has in the draft.
fn Plan.apply_draft(edit self, draft: Layout) {
  proved require @is_drafted_in(draft)
  claim @items == old @items and @cart == old @cart
  claim every id, was in old @places {
    if not is_free(was) {
      @places[id] == was
    } else if draft.holds_id(id) {
      @places[id] is :planned(_)
    } else {
      was is :no_room and @places[id] is :no_room
    }
  }

  prove every id, place in @places {
    if place is :planned(_) { draft.holds_id(id) }
  } by {
    has_own_key(self, id)
  }

  for id, found in draft.totes_by_id(@places.size) {
    if is_free(@places[id]) {
      @places[id] = if found is some(tote) { :planned(tote) } else { :no_room }
    }
  }

  prove every tote: Size { goods.is_safe(items_in(@items, @places, tote), @cart.limits) } by {
    drafted_tote_is_safe(old self, draft, @places, tote)
  }
}

fn is_free(place: Place) -> Bool { place is :planned(_) | :no_room }

// Returns the tote that a search would give the item, if nothing has to move. That's the one at
// `home` in the numbers, or else the first with room.
fn Plan.tote_with_room(self, item: Item, numbers: [Size], home: Size?) -> Size? {
  proved require @can_use(numbers)
  claim if result is some(tote) {
    numbers.has(tote) and goods.is_safe(items_in(@items, @places, tote) + [item], @cart.limits)
  }

  scale = Scale(@cart.limits)
  all = List<Size>.filled_by(@places.size, id => id)
  rooms = @rooms_left_by(all, numbers, scale)
  parcel = parcel_of(item, scale)
  at = if home is some(own) and rooms[own].fits(parcel) {
    own
  } else {
    try rooms.find_where(room => room.fits(parcel))
  }

  proof none_is_missed(@places, all, numbers[at])
  proof fit.lets_in_another(scale, rooms[at], items_in(@items, @places, numbers[at]), parcel, item)
  numbers[at]
}

// Whether the item can share a tote with these others, which are in it.
fn Plan.fits_beside(self, item: Item, others: [Size], tote: Size) -> Bool {
  proved require every id in others { id < @places.size and is_in(@places[id], tote) }
  claim if result {
    goods.is_safe(others.map(id => @items[id]) + [item], @cart.limits)
  }

  scale = Scale(@cart.limits)
  parcel = scale.measure(item) else return false
  room = @rooms_left_by(others, [tote], scale)[0]
  proof fit.lets_in_another(scale, room, others.map(id => @items[id]), parcel, item)
  room.fits(parcel)
}

// Returns the room that these items leave in each of these totes, which include all of theirs.
// Adding up real units wouldn't do, since a later search has to get them all past the fit test,
// with their sizes rounded up.
inline fn Plan.rooms_left_by(self, ids: [Size], numbers: [Size], scale: Scale) -> List<Room> {
  proved require is_rising(numbers) and every id in ids {
    id < @places.size and if @places[id].tote() is some(tote) { numbers.has(tote) }
  }

  claim result.size == numbers.size and every at, room in result {
    scale.has_let_in(room, items_at(@items, those_in(@places, ids, numbers[at])))
  }

  var rooms = List.filled(numbers.size, scale.empty_room())
  for done, id in ids {
    invariant rooms.size == numbers.size and every at, room in rooms {
      scale.has_let_in(room, items_at(@items, those_in(@places, ids[..done], numbers[at])))
    }

    at = position(numbers, @places[id].tote() else continue)
    parcel = parcel_of(@items[id], scale)
    spec held = items_at(@items, those_in(@places, ids[..done], numbers[at]))
    proof fit.lets_in_another(scale, rooms[at], held, parcel, @items[id])
    rooms[at] = rooms[at].after(parcel) else panic("an item doesn't fit its tote")
  }

  rooms
}

fn position(numbers: [Size], tote: Size) -> Size {
  claim if is_rising(numbers) and numbers.has(tote) { numbers.get(result) == tote }

  if numbers.get(tote) == tote { return tote }  // There are seldom any gaps.
  numbers.partition_point(number => number < tote)
}

inline fn parcel_of(item: Item, scale: Scale) -> Parcel {
  scale.measure(item) else panic("an item that's too big wasn't marked as such")
}
