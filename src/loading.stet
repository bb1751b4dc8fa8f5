// Gets as many pieces onto a cart as it can.
//
// The usual search nearly always finds room for them all, and then nothing else here runs. Each
// later search starts afresh, so skipping a hopeless one never changes what the next one does.

import ../fit { Room }
import ./fewest
import ./layout { Key, Layout, Piece, Tote, has_piece }
import ./packing
import ./portions
import ./refill
import ./search { Search, has_gained_from, has_spares_for }
import ./trade

// The pieces come highest priority first. Those that the draft already has may move, but stay on.
// `has_tried_larger` says that `pack_on_larger_cart` is already known to fail.
pub fn load(edit draft: Layout, pieces: [Piece], effort: Size, has_tried_larger: Bool = false) {
  proved require every piece in pieces { not draft.holds_id(piece.id) }
  claim draft.keeps_cart_of(old draft)
  claim has_gained_from(old draft, draft, pieces)
  claim if has_spares_for(old draft, pieces) {
    every piece in pieces { draft.holds(piece.key()) }
  }

  was_empty = draft.totes.is_empty()
  var searcher = Search(effort)
  left_out = searcher.pack(edit draft, pieces)
  if left_out.is_empty() or effort == 0 { return }

  if fewest.is_small(draft, left_out.size) {
    fewest.choose(edit draft, pieces, left_out.size)
  } else if was_empty
      and not has_tried_larger
      and not search.is_overloaded(draft, left_out, effort)
      and pack_on_larger_cart(draft.empty, draft.max_totes, pieces, effort) is some(whole) {
    draft = whole
  } else {
    refill.choose(edit draft, pieces, effort)
    trade.choose(edit draft, pieces, effort)
  }
}

// Loads an empty cart with pieces that are no use unless they all go on. Returns the layout for a
// larger cart if that takes few enough totes, and otherwise the one that `load` gives. To save
// time, it may return none where that would be sure to leave something out.
pub fn try_whole(empty: Room, max_totes: Size, pieces: [Piece], effort: Size) -> Layout? {
  claim if result is some(draft) {
    is_for_empty_cart(draft, empty, max_totes) and every key: Key {
      if draft.holds(key) { has_piece(pieces, key) }
    }
  }

  claim if pieces.size <= max_totes {
    result is some(draft) and every piece in pieces { draft.holds(piece.key()) }
  }

  // It only gives up if no arrangement at all would do.
  claim if result is none {
    not packing.can_fit(List.filled(max_totes, empty), pieces.map(piece => piece.parcel))
  }

  if pieces.size <= max_totes { return pack_on_larger_cart(empty, max_totes, pieces, effort) }

  all_totes = List.filled_by(max_totes, number => Tote { number, has_packed: false, base: empty })
  cart = Layout(empty, max_totes, all_totes)
  if not search.has_total_room(cart, pieces) { return none }
  if pack_on_larger_cart(empty, max_totes, pieces, effort) is some(whole) { return whole }

  parcels = pieces.map(piece => piece.parcel)
  if portions.rules_out(empty, max_totes, parcels) { return none }

  // This check starts from the last piece, and rules out far more if that's the largest.
  prove pieces.reversed().map(piece => piece.parcel) == parcels.reversed()
  proof packing.fewer_fit(List.filled(max_totes, empty), parcels.reversed(), parcels)
  if search.is_overloaded(cart, pieces.reversed(), effort) { return none }

  var draft = Layout(empty, max_totes, [], pieces.size)
  load(edit draft, pieces, effort, has_tried_larger: true)
  draft
}

spec fn is_for_empty_cart(draft: Layout, empty: Room, max_totes: Size) -> Bool {
  draft.empty == empty
    and draft.max_totes == max_totes
    and every tote in draft.totes { not tote.has_packed }
}

// Does just what the usual search would with a tote for every piece, and returns that layout if it
// takes no more than `max_totes`. So a cart always holds an order that was said to take that many.
fn pack_on_larger_cart(empty: Room, max_totes: Size, pieces: [Piece], effort: Size) -> Layout? {
  claim if result is some(whole) {
    is_for_empty_cart(whole, empty, max_totes)
      and every key: Key { whole.holds(key) == has_piece(pieces, key) }
  }

  claim if pieces.size <= max_totes { result is not none }

  // Emptying a tote takes effort for every piece, so any more than this could never all be emptied.
  // Stopping there keeps the first pass quick when a huge order is far too much for the cart.
  most = min(max_totes + effort / max(pieces.size, 1), pieces.size)
  var roomy = Layout(empty, most, [], pieces.size)
  for piece in pieces {
    if not (roomy.add_to_first_fit(piece) or roomy.add_to_spare_tote(piece)) { return none }
  }

  var searcher = Search(effort)
  searcher.empty_totes(edit roomy)
  if roomy.totes.size > max_totes { return none }
  roomy.move_to_cart(max_totes)
  roomy
}
