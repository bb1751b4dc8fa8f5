// Assigns a grocery order's items to the totes on a shopper's cart.
//
// An item's id is its position in the order, and totes are numbered from 0.

pub module

import ./fit { Parcel, Scale }
import ./src/goods
import ./src/layout { Layout }
import ./src/search { Search }

// Effort is roughly how many placements a search may try. This many take a few milliseconds.
pub const default_effort = 1_000_000

pub type Amounts = goods.Amounts
pub type Kinds = goods.Kinds
pub type Item = goods.Item

// A cart carries up to `totes` totes, and each of them has these limits.
pub data Cart { totes: Size, limits: Amounts }

// Where an item is.
// - `:planned(tote)`: it's meant for that tote.
// - `:too_big`: it's left out, since it's over a limit by itself.
// - `:no_room`: it's left out, since no room was found for it.
pub type Place = planned(Size) | too_big | no_room

pub fn Place.tote(self) -> Size? {
  match self {
    :planned(tote) => tote
    :too_big | :no_room => none
  }
}

// `items` and `places` are both indexed by id, so every item has exactly one place.
pub type Plan {
  pub readonly cart: Cart,
  pub readonly items: List<Item>,
  pub readonly places: List<Place>,
} where places.size == items.size

// Finds a tote for each item, using as few totes as it can. Those that it can't place are in the
// plan's `left_out`.
pub fn pack(items: [Item], cart: Cart, effort: Size = default_effort) -> Plan {
  claim result.items == items and result.cart == cart

  scale = Scale(cart.limits)
  var places = List<Place>(), parcels = List<(Size, Parcel)>()
  for id, item in items {
    if scale.measure(item) is some(parcel) {
      parcels.push((id, parcel))
      places.push(:no_room)
    } else {
      places.push(:too_big)
    }
  }

  var draft = Layout { empty: scale.empty_room(), max_totes: cart.totes }
  var searcher = Search(effort)
  searcher.pack(edit draft, layout.rank(parcels, draft.empty))

  var plan = Plan { cart, items, places }
  plan.adopt(draft)
  plan
}

// Returns the ids of the items in a tote.
pub fn Plan.contents(self, tote: Size) -> List<Size> { @ids_where(place => place.tote() == tote) }

// Returns the ids of the items that are wanted but have no tote. `places` says why.
pub fn Plan.left_out(self) -> List<Size> { @ids_where(place => place is :too_big | :no_room) }

// Returns the numbers of the totes that have any items, in order.
pub fn Plan.totes_in_use(self) -> List<Size> {
  var numbers = @places.filter_map(place => place.tote())
  numbers.sort()
  numbers.dedup()
  numbers
}

fn Plan.ids_where(self, matches: fn(Place) -> Bool) -> List<Size> {
  var ids = List<Size>()
  for id, place in @places {
    if matches(place) { ids.push(id) }
  }

  ids
}

// Gives each item that's free to move the tote that it has in the draft.
fn Plan.adopt(edit self, draft: Layout) {
  for id, found in draft.totes_by_id(@places.size) {
    if @places[id] is :planned(_) | :no_room {
      @places[id] = if found is some(tote) { :planned(tote) } else { :no_room }
    }
  }
}
