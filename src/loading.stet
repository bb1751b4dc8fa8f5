// Gets as many pieces onto a cart as it can.
//
// The usual search nearly always finds room for them all, and then nothing else here runs. Each
// later search starts afresh, so skipping a hopeless one never changes what the next one does.

import ../fit { Room }
import ./fewest
import ./layout { Key, Layout, Piece, has_piece }
import ./refill
import ./search { Search, has_gained_from, has_spares_for }
import ./trade

// The pieces come highest priority first. Those that the draft already has may move, but stay on.
pub fn load(edit draft: Layout, pieces: [Piece], effort: Size) {
  proved require every piece in pieces { not draft.holds_id(piece.id) }
  claim draft.keeps_cart_of(old draft)
  claim has_gained_from(old draft, draft, pieces)
  claim if has_spares_for(old draft, pieces) {
    every piece in pieces { draft.holds(piece.key()) }
  }

  was_empty = draft.totes.is_empty()
  var searcher = Search(effort)
  left_out = searcher.pack(edit draft, pieces)
  if left_out.is_empty() or effort == 0 { return }

  if fewest.is_small(draft, left_out.size) {
    fewest.choose(edit draft, pieces, left_out.size)
  } else if was_empty
      and not search.is_overloaded(draft, left_out, effort)
      and pack_on_larger_cart(draft.empty, draft.max_totes, pieces, effort) is some(whole) {
    draft = whole
  } else {
    refill.choose(edit draft, pieces, effort)
    trade.choose(edit draft, pieces, effort)
  }
}

// Does just what the usual search would with a tote for every piece, and returns that layout if it
// takes no more than `max_totes`. So a cart always holds an order that was said to take that many.
fn pack_on_larger_cart(empty: Room, max_totes: Size, pieces: [Piece], effort: Size) -> Layout? {
  claim if result is some(whole) {
    whole.empty == empty
      and whole.max_totes == max_totes
      and (every tote in whole.totes { not tote.has_packed })
      and every key: Key { whole.holds(key) == has_piece(pieces, key) }
  }

  // Emptying a tote takes effort for every piece, so any more than this could never all be emptied.
  // Stopping there keeps the first pass quick when a huge order is far too much for the cart.
  most = min(max_totes + effort / pieces.size, pieces.size)
  var roomy = Layout(empty, most, [], pieces.size)
  for piece in pieces {
    if not (roomy.add_to_first_fit(piece) or roomy.add_to_spare_tote(piece)) { return none }
  }

  var searcher = Search(effort)
  searcher.empty_totes(edit roomy)
  if roomy.totes.size > max_totes { return none }
  roomy.move_to_cart(max_totes)
  roomy
}
