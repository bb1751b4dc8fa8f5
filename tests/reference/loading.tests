// What the reference planner does when the usual search leaves something out.

import ./layout { Layout, Piece }
import ./search { Search }

// The pieces come highest priority first.
pub fn load(edit draft: Layout, pieces: [Piece], effort: Size) {
  was_empty = draft.totes.is_empty()
  var searcher = Search(effort)
  if searcher.pack(edit draft, pieces) or effort == 0 { return }

  on_cart = draft.totes.sum(tote => Int(tote.has_packed) + tote.pieces.size)
  if on_cart + left_out(draft, pieces).size <= 8 {
    choose_fewest(edit draft, pieces)
  } else if was_empty {
    draft = pack_on_larger_cart(draft, pieces, effort) else return
  }
}

fn has(pieces: [Piece], piece: Piece) -> Bool { pieces.any(other => other.id == piece.id) }

fn left_out(draft: Layout, pieces: [Piece]) -> List<Piece> {
  pieces.filter(piece => not draft.totes.any(tote => has(tote.pieces, piece)))
}

// The pieces that have to stay on go in first, in order of their ids, and then the optional ones.
fn choose_fewest(edit draft: Layout, optional: [Piece]) {
  var emptied = copy draft, kept = List<Piece>()
  for edit tote in emptied.totes {
    kept.append(tote.take_all().filter(piece => not has(optional, piece)))
  }

  kept.sort_by(piece => piece.id)
  for skips in 0..left_out(draft, optional).size {
    draft = first_way(emptied, kept + optional, optional.size, skips) else continue
    return
  }
}

// Returns the first way to add the pieces, with up to `skips` of the last `optional` left out.
fn first_way(draft: Layout, pieces: [Piece], optional: Size, skips: Size) -> Layout? {
  piece = pieces.first() else return draft
  for at, tote in draft.totes {
    if not tote.room.fits(piece.parcel) { continue }
    var next = copy draft
    next.totes[at].add(piece)
    if first_way(next, pieces[1..], optional, skips) is some(way) { return way }
  }

  if skips == 0 or pieces.size > optional { return none }
  first_way(draft, pieces[1..], optional, skips - 1)
}

fn pack_on_larger_cart(cart: Layout, pieces: [Piece], effort: Size) -> Layout? {
  var roomy = Layout { empty: cart.empty, max_totes: pieces.size }, searcher = Search(effort)
  _ = searcher.pack(edit roomy, pieces)
  if roomy.totes.size > cart.max_totes { return none }
  for number, edit tote in roomy.totes { tote.number = number }
  Layout { ..roomy, max_totes: cart.max_totes }
}
