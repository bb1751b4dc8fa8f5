// Assigns a grocery order's items to the totes on a shopper's cart.
//
// An item's id is its position in the order, and totes are numbered from 0. This file has the calls
// for one order, and shared_cart.stet has those for a cart that several orders share.

pub module

part placing, real_weight, shared_cart, shared_cart_proof, totes_proof, totes_spec

import ./fit { Parcel, Room, Scale }
import ./src/goods
import ./src/layout { Key, Layout, Piece, Placed, Tote, has_piece }
import ./src/loading
import ./src/owners { Owners }
import ./src/search { Search }
import ./src/whole_order

// Effort is roughly how many placements a search may try. This many take about a millisecond.
pub const default_effort = 1_000_000

pub type Amounts = goods.Amounts
pub type Kinds = goods.Kinds
pub type Item = goods.Item

// A cart carries up to `totes` totes, and each of them has these limits.
pub data Cart { totes: Size, limits: Amounts }

// Where an item is.
// - `:planned(tote)`: it's meant for that tote, though a later call may move it.
// - `:packed(tote)`: it's in that tote for good.
// - `:too_big`: it's left out, since it's over a limit by itself.
// - `:no_room`: it's left out, since no room was found for it.
// - `:replaced`: it was substituted, and is no longer wanted.
pub type Place = planned(Size) | packed(Size) | too_big | no_room | replaced

pub fn Place.tote(self) -> Size? {
  match self {
    :planned(tote) | :packed(tote) => tote
    :too_big | :no_room | :replaced => none
  }
}

// Why a call was refused. The plan is then just as it was.
pub type Refusal = unknown_item | already_packed | already_replaced | left_out | too_big | no_room

Refusal is Shown {
  fn text(self) -> Text {
    match self {
      :unknown_item => "the plan has no such item"
      :already_packed => "the item is already packed"
      :already_replaced => "the item has already been replaced"
      :left_out => "the item was left out, so it has no tote"
      :too_big => "a substitute is too big for any tote"
      :no_room => "no room was found for a substitute"
    }
  }
}

// An item wasn't packed, since no room was found for it at its real weight. The plan is just as it
// was, so the item is still planned for `tote`.
pub data TooHeavy { tote: Size }

TooHeavy is Shown {
  fn text(self) -> Text { "no room was found for the item at its real weight" }
}

// `items` and `places` are both indexed by id, so every item has exactly one place.
pub type Plan {
  pub readonly cart: Cart,
  pub readonly items: List<Item>,
  pub readonly places: List<Place>,
} where places.size == items.size
  claim are_totes_safe(@items, @places, @cart.limits)
  claim every place in @places {
    if place.tote() is some(tote) { tote < @cart.totes }
  }
  claim every id, place in @places {
    place is :replaced or (place is :too_big) == not goods.are_within([@items[id]], @cart.limits)
  }
  claim every pub method {
    keeps_packed(old self, self) and leaves_none_out(old self, self)
  }

// Finds a tote for each item, using as few totes as it can. Those that it can't place are in the
// plan's `left_out`.
pub fn pack(items: [Item], cart: Cart, effort: Size = default_effort) -> Plan {
  claim result.items == items and result.cart == cart
  claim every id, place in result.places {
    if goods.are_within([items[id]], cart.limits) {
      place is :planned(_) | :no_room
    } else {
      place is :too_big
    }
  }

  // With a tote for every item, there's always room.
  claim if items.size <= cart.totes { not result.places.has(:no_room) }

  var plan = starting_plan(items, cart)
  prove plan.totes_in_use().size == 0 by { prove plan.totes_in_use().first() is none }
  var draft = plan.search_for_most(effort)

  // Nothing is packed yet, so the totes can close up the gaps that emptied ones left.
  draft.renumber()
  prove if items.size <= cart.totes {
    every id, place in plan.places {
      if place is :no_room { draft.holds_id(id) }
    }
  }

  plan.apply_draft(draft)
  plan
}

// Records that the shopper has put an item in its planned tote, and returns that tote.
pub fn Plan.mark_packed(edit self, id: Int) -> Size fails Refusal {
  claim succeeds == ((old @places).get(id) is some(:planned(_)))
  claim if succeeds {
    old @places[id] == :planned(result) and @places[id] == :packed(result)
  }

  claim every other, was in old @places { other == id or @places[other] == was }
  claim @items == old @items
  claim if fails { identical(self, old self) }

  tote = @planned_tote(id)
  proof stays_safe(self, @items, @places.with_item_at(id, :packed(tote)))
  @places[id] = :packed(tote)
  tote
}

// Works as `mark_packed` does, and gives the item its real weight from then on. If that would
// overfill its tote, planned items move to make room, so read their places again afterward. Failing
// that, it's placed as a substitute would be, so the tote that's returned may not be the planned
// one.
pub fn Plan.mark_packed_weighing(
  edit self,
  id: Int,
  weight: Size,
  effort: Size = default_effort,
) -> Size fails Refusal | TooHeavy {
  claim match (old @places).get(id) {
    none => fails :unknown_item
    some(:packed(_)) => fails :already_packed
    some(:replaced) => fails :already_replaced
    some(:too_big) | some(:no_room) => fails :left_out
    some(:planned(_)) => succeeds or fails TooHeavy { .. }
  }

  claim if fails { identical(self, old self) }
  claim if succeeds { @has_weighed(old self, id, weight, result) }

  // An item that's no heavier than it was listed is never refused, and moves nothing.
  claim if (old @places).get(id) is some(:planned(planned))
      and weight <= old @items[id].size.weight {
    succeeds and @places == (old @places).with_item_at(id, :packed(planned))
  }

  // While there's a spare tote, an item is only refused if it's over the limit by itself.
  claim if (old @places).get(id) is some(:planned(_))
      and (old self).totes_in_use().size < @cart.totes {
    succeeds == (weight <= @cart.limits.weight)
  }

  tote = @planned_tote(id)
  item = with_weight(@items[id], weight)
  if weight <= @items[id].size.weight or @fits_beside(item, @others_in(tote, id), tote) {
    spec others = @others_in(tote, id)
    proof lighter_is_safe(self, id, item, tote, others)
    proof weighed_is_safe(self, id, item, tote, others, @places.with_item_at(id, :packed(tote)))
    @items[id] = item
    @places[id] = :packed(tote)
    return tote
  }

  if @with_room_made(id, item, tote, effort) is some(made) {
    self = made
    return tote
  }

  (moved, new_tote) = @with_item_moved(id, item, effort) else fail TooHeavy { tote }
  self = moved
  new_tote
}

fn Plan.planned_tote(self, id: Int) -> Size fails Refusal {
  place = @places.get(id) else fail :unknown_item
  match place {
    :planned(tote) => tote
    :packed(_) => fail :already_packed
    :replaced => fail :already_replaced
    :too_big | :no_room => fail :left_out
  }
}

// Replaces an item that isn't packed with any number of substitutes, or drops it if there are none.
// Returns their ids, which follow the plan's last. Either they all get a tote, or nothing changes.
// Planned items may move to make room, so read their places again afterward.
pub fn Plan.substitute(
  edit self,
  id: Int,
  substitutes: [Item],
  effort: Size = default_effort,
) -> List<Size> fails Refusal {
  // Each refusal has its reason, and there's always room if each substitute could take a spare
  // tote.
  claim match (old @places).get(id) {
    none => fails :unknown_item
    some(:packed(_)) => fails :already_packed
    some(:replaced) => fails :already_replaced
    else => if any item in substitutes { not goods.are_within([item], @cart.limits) } {
      fails :too_big
    } else {
      succeeds
        or (fails :no_room and substitutes.size > @cart.totes - (old self).totes_in_use().size)
    }
  }

  claim if fails { identical(self, old self) }
  claim if succeeds {
    @items == old @items + substitutes and @places[id] == :replaced
  }

  claim if succeeds {
    result.size == substitutes.size and every offset, new in result {
      new == old @items.size + offset and @places[new] is :planned(_)
    }
  }

  // Every other item that was planned still is, and the rest are just as they were.
  claim every other, was in old @places {
    other == id
      or if was is :planned(_) { @places[other] is :planned(_) } else { @places[other] == was }
  }

  place = @places.get(id) else fail :unknown_item
  if place is :packed(_) { fail :already_packed }
  if place is :replaced { fail :already_replaced }

  new_places = starting_places(substitutes, Scale(@cart.limits))
  if new_places.has(:too_big) { fail :too_big }

  new_ids = List<Size>.filled_by(substitutes.size, offset => @items.size + offset)
  var places = @places + new_places
  places[id] = :replaced
  proof stays_safe(self, @items + substitutes, places)
  var next = Plan { cart: @cart, items: @items + substitutes, places }

  numbers = @totes_in_use()
  home: Size? = place.tote().map(tote => position(numbers, tote))
  if substitutes is [only] and next.tote_with_room(only, numbers, home) is some(tote) {
    proof one_more_is_safe(next, new_ids[0], tote)
    next.places[new_ids[0]] = :planned(tote)
  } else {
    next.apply_draft(next.search_for_all_of(new_ids, numbers, home, effort) else fail :no_room)
  }

  self = next
  new_ids
}

// Tries again to place the items that had no room, and then to empty totes. It only moves items
// that aren't packed, and none of them loses its place on the cart.
pub fn Plan.improve(edit self, effort: Size = default_effort) {
  claim @items == old @items
  claim every id, was in old @places {
    match was {
      :planned(_) => @places[id] is :planned(_)
      :no_room => @places[id] is :planned(_) | :no_room
      :packed(_) | :too_big | :replaced => @places[id] == was
    }
  }

  @apply_draft(@search_for_most(effort))
}

// Returns the ids of the items in a tote, in order.
pub fn Plan.contents(self, tote: Size) -> List<Size> {
  claim lists_once(result, @places.size)
  claim every id, place in @places {
    result.has(id) == (place == :planned(tote) or place == :packed(tote))
  }

  claim goods.is_safe(result.map(id => @items[id]), @cart.limits)

  ids = @ids_where(place => place.tote() == tote)
  proof fewer_are_safe(@items, ids.map(id => Int(id)), ids_in(@places, tote), @cart.limits)
  ids
}

// Returns the ids of the items that are wanted but have no tote. `places` says why.
pub fn Plan.left_out(self) -> List<Size> {
  claim lists_once(result, @places.size)
  claim every id, place in @places { result.has(id) == (place is :too_big | :no_room) }

  @ids_where(place => place is :too_big | :no_room)
}

// Returns the numbers of the totes that have any items, in order.
pub fn Plan.totes_in_use(self) -> List<Size> {
  claim is_rising(result) and result.size <= @cart.totes
  claim every tote: Size { result.has(tote) == is_in_use(@places, tote) }

  // The first 64 totes each have a bit, so that a usual cart needs no sorting.
  var first: u64 = 0, rest = List<Size>()
  for id, place in @places {
    invariant every tote in 0..64 { has_bit(first, tote) == is_in_use(@places[..id], tote) }
    invariant every tote: Size {
      rest.has(tote) == (tote >= 64 and is_in_use(@places[..id], tote))
    }

    tote = place.tote() else continue
    if tote < 64 { first |= 1 << tote } else { rest.push(tote) }
  }

  var numbers = List<Size>()
  numbers.reserve(first.count_ones())
  for tote in 0..first.bit_width() {
    invariant is_rising(numbers)
    invariant every other: Size {
      numbers.has(other) == (other < tote and has_bit(first, other))
    }

    if has_bit(first, tote) { numbers.push(tote) }
  }

  rest.sort()
  rest.dedup()
  numbers.append(rest)
  prove every at in 0..numbers.size { at <= numbers[at] < @cart.totes }
  numbers
}

fn has_bit(bits: u64, at: Size) -> Bool { at < 64 and ((bits >> at) & 1) == 1 }

fn Plan.ids_where(self, matches: fn(Place) -> Bool) -> List<Size> {
  var ids = List<Size>()
  for id, place in @places {
    if matches(place) { ids.push(id) }
  }

  ids
}
