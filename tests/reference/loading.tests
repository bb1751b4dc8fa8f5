// What the reference planner does when the usual search leaves something out.

import ./layout { Layout, Piece }
import ./search { Search }

// The pieces come highest priority first.
pub fn load(edit draft: Layout, pieces: [Piece], effort: Size) {
  was_empty = draft.totes.is_empty()
  var searcher = Search(effort)
  if searcher.pack(edit draft, pieces) or effort == 0 { return }

  if was_empty {
    draft = pack_on_larger_cart(draft, pieces, effort) else return
  }
}

fn pack_on_larger_cart(cart: Layout, pieces: [Piece], effort: Size) -> Layout? {
  var roomy = Layout { empty: cart.empty, max_totes: pieces.size }, searcher = Search(effort)
  _ = searcher.pack(edit roomy, pieces)
  if roomy.totes.size > cart.max_totes { return none }
  for number, edit tote in roomy.totes { tote.number = number }
  Layout { ..roomy, max_totes: cart.max_totes }
}
