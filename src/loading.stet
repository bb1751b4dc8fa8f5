// Gets as many pieces onto a cart as it can.
//
// There are three searches, and the first nearly always finds room for them all. Each starts
// afresh, so skipping a hopeless one never changes what the next one does. whole_order.stet runs
// the same three in another order.

import ../fit { Room }
import ./fewest
import ./layout { Key, Layout, Piece, has_piece }
import ./refill
import ./search { Search, has_gained_from, has_spares_for }
import ./trade

// The pieces come highest priority first. Those that the draft already has may move, but stay on.
pub fn fill_cart(edit draft: Layout, pieces: [Piece], effort: Size) {
  proved require every piece in pieces { not draft.holds_id(piece.id) }
  claim draft.keeps_cart_of(old draft)
  claim has_gained_from(old draft, draft, pieces)
  claim if has_spares_for(old draft, pieces) {
    every piece in pieces { draft.holds(piece.key()) }
  }

  was_empty = draft.totes.is_empty()
  unsettled = first_search(edit draft, pieces, effort)
  if unsettled.is_empty() { return }

  if was_empty
      and not search.is_overloaded(draft, unsettled, effort)
      and pack_on_larger_cart(draft.empty, draft.max_totes, pieces, effort) is some(whole) {
    draft = whole
  } else {
    refill_and_trade(edit draft, pieces, effort)
  }
}

// Runs the usual search, and tries a small order in every way if that leaves anything out. Returns
// the left-out pieces that a later search may yet get on, so the draft is final if there are none.
pub fn first_search(edit draft: Layout, pieces: [Piece], effort: Size) -> List<Piece> {
  proved require every piece in pieces { not draft.holds_id(piece.id) }
  claim draft.keeps_cart_of(old draft)
  claim has_gained_from(old draft, draft, pieces)
  claim if has_spares_for(old draft, pieces) {
    result.is_empty() and every piece in pieces { draft.holds(piece.key()) }
  }

  var searcher = Search(effort)
  left_out = searcher.pack(edit draft, pieces)
  if left_out.is_empty() or effort == 0 { return [] }
  if not fewest.is_small(draft, left_out.size) { return left_out }

  fewest.choose(edit draft, pieces, left_out.size)
  []
}

// Changes which of the pieces a short cart has, to get more of them on.
pub fn refill_and_trade(edit draft: Layout, pieces: [Piece], effort: Size) {
  refill.choose(edit draft, pieces, effort)
  trade.choose(edit draft, pieces, effort)
}

pub spec fn is_for_empty_cart(draft: Layout, empty: Room, max_totes: Size) -> Bool {
  draft.empty == empty
    and draft.max_totes == max_totes
    and every tote in draft.totes { not tote.has_packed }
}

// Does just what the usual search would with a tote for every piece, and returns that layout if it
// takes no more than `max_totes`. So a cart always holds an order that was said to take that many.
pub fn pack_on_larger_cart(empty: Room, max_totes: Size, pieces: [Piece], effort: Size) -> Layout? {
  claim if result is some(whole) {
    is_for_empty_cart(whole, empty, max_totes)
      and every key: Key { whole.holds(key) == has_piece(pieces, key) }
  }

  claim if pieces.size <= max_totes { result is not none }

  // Emptying a tote takes effort for every piece, so any more than this could never all be emptied.
  // Stopping there keeps the first pass quick when a huge order is far too much for the cart.
  most = min(max_totes + effort / max(pieces.size, 1), pieces.size)
  var roomy = Layout(empty, most, [], pieces.size)
  for piece in pieces {
    if not (roomy.add_to_first_fit(piece) or roomy.add_to_spare_tote(piece)) { return none }
  }

  var searcher = Search(effort)
  searcher.empty_totes(edit roomy)
  if roomy.totes.size > max_totes { return none }
  roomy.move_to_cart(max_totes)
  roomy
}
