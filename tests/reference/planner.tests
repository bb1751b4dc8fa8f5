// The planner with no shortcuts. The real one has to make exactly the same plans, so share no code
// between the two but the fit test.

import totes { Cart, Item, Place, Refusal, TooHeavy, default_effort }
import totes/fit { Parcel, Scale }
import ./layout { Layout, Piece, Tote }
import ./loading
import ./search { Search }

// `taken` has the totes that other orders have, on a shared cart.
pub data Plan { cart: Cart, items: List<Item>, places: List<Place>, taken: List<Size> = [] }

pub fn pack(items: [Item], cart: Cart, effort: Size = default_effort) -> Plan {
  scale = Scale(cart.limits)
  var plan = Plan { cart, items, places: items.map(item => starting_place(item, scale)) }
  var draft = plan.search(effort)

  // Nothing is packed yet, so the totes can close up the gaps that emptied ones left.
  for number, edit tote in draft.totes { tote.number = number }
  plan.apply_draft(draft)
  plan
}

// The places that `pack` would give if it stopped after the usual search.
pub fn usual_places(items: [Item], cart: Cart, effort: Size) -> List<Place> {
  scale = Scale(cart.limits)
  plan = Plan { cart, items, places: items.map(item => starting_place(item, scale)) }
  places = plan.after_usual_search(effort)
  numbers = Plan { ..plan, places }.totes_in_use()
  places.map(place => if place is :planned(tote) {
    :planned(position(numbers, tote))
  } else {
    place
  })
}

pub fn starting_place(item: Item, scale: Scale) -> Place {
  if scale.measure(item) is none { :too_big } else { :no_room }
}

pub fn Plan.mark_packed(edit self, id: Int) -> Size fails Refusal {
  place = @places.get(id) else fail :unknown_item
  tote = match place {
    :planned(number) => number
    :packed(_) => fail :already_packed
    :replaced => fail :already_replaced
    :too_big | :no_room => fail :left_out
  }

  @places[id] = :packed(tote)
  tote
}

pub fn Plan.mark_packed_weighing(edit self, id: Int, weight: Size, effort: Size) -> Size
    fails Refusal | TooHeavy {
  @pack_in_planned_tote(id, weight, effort) catch TooHeavy(refusal) {
    @pack_anywhere(id, weight, refusal.tote, effort)
  }
}

fn Plan.pack_anywhere(edit self, id: Int, weight: Size, tote: Size, effort: Size) -> Size
    fails Refusal | TooHeavy {
  if weight > @cart.limits.weight { fail TooHeavy { tote } }
  var next = copy self
  next.items[id].size.weight = weight
  next.places[id] = :no_room

  numbers = @totes_in_use()
  var (draft, unplaced) = next.draft(numbers)
  unplaced.retain(piece => piece.id == id)
  var searcher = Search(effort)
  if not searcher.add_all(edit draft, unplaced, numbers.find(tote)) { fail TooHeavy { tote } }
  next.apply_draft(draft)
  self = next
  @mark_packed(id)
}

fn Plan.pack_in_planned_tote(edit self, id: Int, weight: Size, effort: Size) -> Size
    fails Refusal | TooHeavy {
  var next = copy self
  tote = next.mark_packed(id)
  next.items[id].size.weight = weight
  if not next.can_hold(place => place.tote() == tote) {
    if not next.can_hold(place => place == :packed(tote)) { fail TooHeavy { tote } }
    for edit place in next.places {
      if place == :planned(tote) { place = :no_room }
    }

    numbers = @totes_in_use()
    var (draft, unplaced) = next.draft(numbers)
    unplaced.retain(piece => @places[piece.id] == :planned(tote))
    var searcher = Search(effort)
    if not searcher.add_all(edit draft, unplaced, numbers.find(tote)) { fail TooHeavy { tote } }
    next.apply_draft(draft)
  }

  self = next
  tote
}

// Whether one tote can hold all of the items whose places match.
fn Plan.can_hold(self, matches: fn(Place) -> Bool) -> Bool {
  scale = Scale(@cart.limits)
  var room = scale.empty_room()
  for id, place in @places {
    if not matches(place) { continue }
    parcel = scale.measure(@items[id]) else return false
    room = room.after(parcel) else return false
  }

  true
}

pub fn Plan.substitute(
  edit self,
  id: Int,
  substitutes: [Item],
  effort: Size = default_effort,
) -> List<Size> fails Refusal {
  place = @places.get(id) else fail :unknown_item
  if place is :packed(_) { fail :already_packed }
  if place is :replaced { fail :already_replaced }

  scale = Scale(@cart.limits)
  new_places = substitutes.map(item => starting_place(item, scale))
  if new_places.has(:too_big) { fail :too_big }

  first_id = @items.size
  var next = Plan { ..self, items: @items + substitutes, places: @places + new_places }
  next.places[id] = :replaced

  numbers = @totes_in_use()
  var (draft, unplaced) = next.draft(numbers)
  unplaced.retain(piece => piece.id >= first_id)
  home: Size? = place.tote().map(tote => position(numbers, tote))
  var searcher = Search(effort)
  if not searcher.add_all(edit draft, unplaced, home) { fail :no_room }

  next.apply_draft(draft)
  self = next
  List<Size>.filled_by(substitutes.size, offset => first_id + offset)
}

pub fn Plan.improve(edit self, effort: Size = default_effort) { @apply_draft(@search(effort)) }

pub fn Plan.totes_in_use(self) -> List<Size> {
  var numbers = @places.filter_map(place => place.tote())
  numbers.sort()
  numbers.dedup()
  numbers
}

fn Plan.search(self, effort: Size) -> Layout {
  var (draft, unplaced) = @draft(@totes_in_use())
  loading.fill_cart(edit draft, unplaced, effort)
  draft
}

// Returns the places that the usual search gives by itself, with no more done about a short cart.
pub fn Plan.after_usual_search(take self, effort: Size) -> List<Place> {
  var (draft, unplaced) = @draft(@totes_in_use())
  var searcher = Search(effort)
  _ = searcher.pack(edit draft, unplaced)
  @apply_draft(draft)
  @places
}

fn Plan.draft(self, numbers: [Size]) -> (Layout, List<Piece>) {
  scale = Scale(@cart.limits)
  var packed = List<List<Parcel>>.filled(numbers.size, []), loose = List<(Size, Parcel)>()
  for id, place in @places {
    match place {
      :packed(tote) => packed[position(numbers, tote)].push(parcel_of(@items[id], scale))
      :planned(_) | :no_room => loose.push((id, parcel_of(@items[id], scale)))
      :too_big | :replaced => {}
    }
  }

  var draft = Layout { empty: scale.empty_room(), max_totes: @cart.totes, taken: @taken }
  var unplaced = List<Piece>()
  for at, number in numbers { draft.totes.push(Tote(number, draft.empty, packed[at])) }
  for piece in layout.rank(loose, draft.empty) {
    if @places[piece.id] is :planned(tote) {
      draft.totes[position(numbers, tote)].add(piece)
    } else {
      unplaced.push(piece)
    }
  }

  (draft, unplaced)
}

fn position(numbers: [Size], tote: Size) -> Size {
  numbers.partition_point(number => number < tote)
}

fn parcel_of(item: Item, scale: Scale) -> Parcel {
  scale.measure(item) else panic("an item that's too big wasn't marked as such")
}

fn Plan.apply_draft(edit self, draft: Layout) {
  for id, found in draft.totes_by_id(@places.size) {
    if is_free(@places[id]) {
      @places[id] = if found is some(tote) { :planned(tote) } else { :no_room }
    }
  }
}

fn is_free(place: Place) -> Bool { place is :planned(_) | :no_room }
