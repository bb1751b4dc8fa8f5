// Packs an order that's no use unless all of it goes on, as each on a shared cart is.
//
// Most of the orders for a busy cart have to wait, so early stops turn them away where they can.

import ../fit { Room }
import ./layout { Key, Layout, Piece, Tote, has_piece }
import ./loading { is_for_empty_cart }
import ./packing
import ./portions
import ./search

// Returns a layout of all the pieces, in totes that are numbered from 0, or none if it finds none.
// That's the layout for a larger cart if it takes few enough totes, and otherwise the one that
// `loading.fill_cart` gives. The pieces come highest priority first.
pub fn pack(empty: Room, max_totes: Size, pieces: [Piece], effort: Size) -> Layout? {
  claim if result is some(draft) { is_whole(draft, empty, max_totes, pieces) }
  claim if pieces.size <= max_totes {
    result is some(draft) and every piece in pieces { draft.holds(piece.key()) }
  }

  // It only gives up if no arrangement at all would do, or the last search finds none.
  claim if result is none {
    is_hopeless(List.filled(max_totes, empty), pieces)
      or pack_on_this_cart(empty, max_totes, pieces, effort) is none
  }

  // Only the cheapest stop is worth its time before a search that usually succeeds.
  if totals_rule_out(empty, max_totes, pieces) { return none }
  if loading.pack_on_larger_cart(empty, max_totes, pieces, effort) is some(whole) { return whole }
  if closer_look_rules_out(empty, max_totes, pieces, effort) { return none }
  pack_on_this_cart(empty, max_totes, pieces, effort)
}

// The draft is for this cart, and has all of the pieces and no others.
spec fn is_whole(draft: Layout, empty: Room, max_totes: Size, pieces: [Piece]) -> Bool {
  is_for_empty_cart(draft, empty, max_totes)
    and (every piece in pieces { draft.holds_id(piece.id) })
    and every key: Key {
      if draft.holds(key) { has_piece(pieces, key) }
    }
}

// Does what `loading.fill_cart` would, given that a larger cart is no help.
fn pack_on_this_cart(empty: Room, max_totes: Size, pieces: [Piece], effort: Size) -> Layout? {
  claim if result is some(draft) { is_whole(draft, empty, max_totes, pieces) }

  var draft = Layout(empty, max_totes, [], pieces.size)
  unsettled = loading.first_search(edit draft, pieces, effort)
  if not unsettled.is_empty() { loading.refill_and_trade(edit draft, pieces, effort) }
  if not has_all(draft, pieces) { return none }
  draft.renumber()
  draft
}

fn has_all(draft: Layout, pieces: [Piece]) -> Bool {
  claim result == every piece in pieces { draft.holds_id(piece.id) }

  last = pieces.max_by(piece => piece.id) else return true
  found = draft.totes_by_id(last.id + 1)
  pieces.all(piece => found[piece.id] is not none)
}

// No arrangement at all gets the pieces into these rooms.
spec fn is_hopeless(rooms: [Room], pieces: [Piece]) -> Bool {
  not packing.can_fit(rooms, pieces.map(piece => piece.parcel))
}

fn totals_rule_out(empty: Room, tote_count: Size, pieces: [Piece]) -> Bool {
  claim if result {
    pieces.size > tote_count and is_hopeless(List.filled(tote_count, empty), pieces)
  }

  // A cart can be huge, so its totes are only listed if there are fewer of them than pieces.
  pieces.size > tote_count and not search.has_total_room(all_totes(empty, tote_count), pieces)
}

fn closer_look_rules_out(empty: Room, tote_count: Size, pieces: [Piece], effort: Size) -> Bool {
  proved require pieces.size > tote_count
  claim if result { is_hopeless(List.filled(tote_count, empty), pieces) }

  portions.rules_out(empty, tote_count, pieces.map(piece => piece.parcel))
    or search.is_overloaded(all_totes(empty, tote_count), pieces, effort)
}

// A layout usually has just the totes in use, but an early stop has to count the spare ones too.
fn all_totes(empty: Room, tote_count: Size) -> Layout {
  claim result.placed.is_empty()
  claim result.totes.map(tote => tote.base) == List.filled(tote_count, empty)

  totes = List.filled_by(tote_count, number => Tote { number, has_packed: false, base: empty })
  Layout(empty, tote_count, totes)
}
