// What the reference planner does when the usual search leaves something out.

import ./layout { Layout, Piece, Tote }
import ./search { Search }

// The pieces come highest priority first.
pub fn fill_cart(edit draft: Layout, pieces: [Piece], effort: Size) {
  was_empty = draft.totes.is_empty()
  var searcher = Search(effort)
  if searcher.pack(edit draft, pieces) or effort == 0 { return }

  on_cart = draft.totes.sum(tote => Int(tote.has_packed) + tote.pieces.size)
  if on_cart + left_out(draft, pieces).size <= 8 {
    choose_fewest(edit draft, pieces)
  } else if was_empty and pack_on_larger_cart(draft, pieces, effort) is some(whole) {
    draft = whole
  } else {
    refill_in_rounds(edit draft, pieces, effort)
    trade_in_rounds(edit draft, pieces, effort)
  }
}

fn has(pieces: [Piece], piece: Piece) -> Bool { pieces.any(other => other.id == piece.id) }

fn left_out(draft: Layout, pieces: [Piece]) -> List<Piece> {
  pieces.filter(piece => not draft.totes.any(tote => has(tote.pieces, piece)))
}

// The pieces that have to stay on go in first, in order of their ids, and then the optional ones.
fn choose_fewest(edit draft: Layout, optional: [Piece]) {
  var emptied = copy draft, kept = List<Piece>()
  for edit tote in emptied.totes {
    kept.append(tote.take_all().filter(piece => not has(optional, piece)))
  }

  kept.sort_by(piece => piece.id)
  for skips in 0..left_out(draft, optional).size {
    draft = first_way(emptied, kept + optional, optional.size, skips) else continue
    return
  }
}

// Returns the first way to add the pieces, with up to `skips` of the last `optional` left out.
fn first_way(draft: Layout, pieces: [Piece], optional: Size, skips: Size) -> Layout? {
  piece = pieces.first() else return draft
  for at, tote in draft.totes {
    if not tote.room.fits(piece.parcel) { continue }
    var next = copy draft
    next.totes[at].add(piece)
    if first_way(next, pieces[1..], optional, skips) is some(way) { return way }
  }

  if skips == 0 or pieces.size > optional { return none }
  first_way(draft, pieces[1..], optional, skips - 1)
}

fn pack_on_larger_cart(cart: Layout, pieces: [Piece], effort: Size) -> Layout? {
  var roomy = Layout { empty: cart.empty, max_totes: pieces.size }, searcher = Search(effort)
  _ = searcher.pack(edit roomy, pieces)
  if roomy.totes.size > cart.max_totes { return none }
  for number, edit tote in roomy.totes { tote.number = number }
  Layout { ..roomy, max_totes: cart.max_totes }
}

fn refill_in_rounds(edit draft: Layout, optional: [Piece], effort: Size) {
  parcels = optional.map(piece => (piece.id, piece.parcel))
  smallest_first = layout.rank(parcels, draft.empty, power: 4).reversed()
  var left = Int(effort), is_stuck = false
  while left > 0 {
    var next = copy draft
    refill_all(edit next, smallest_first, if is_stuck { search.emptiest(draft) } else { none })
    allowance = min(left / 2, 1_000 * piece_count(next))
    var searcher = Search(allowance)
    has_all = searcher.pack(edit next, left_out(next, smallest_first).reversed())
    was_stuck = replace(edit is_stuck, piece_count(next) <= piece_count(draft))
    if not is_stuck { draft = next }
    if has_all or (was_stuck and is_stuck) { return }
    left -= allowance + optional.size * draft.totes.size
  }
}

fn piece_count(draft: Layout) -> Int { draft.totes.sum(tote => Int(tote.pieces.size)) }

fn refill_all(edit draft: Layout, optional: [Piece], handed_over: Size?) {
  if handed_over is some(at) {
    newcomers = left_out(draft, optional)
    _ = take_out(edit draft.totes[at], optional)
    refill(edit draft.totes[at], [], newcomers, common_bans(optional))
  }

  for at in 0..draft.totes.size {
    var own = List<Piece>()
    if at != handed_over { own = take_out(edit draft.totes[at], optional) }
    refill(edit draft.totes[at], own, left_out(draft, optional), common_bans(optional))
  }

  for piece in left_out(draft, optional) { _ = draft.add_to_first_fit(piece) }
}

// Returns those of the pieces that were in the tote.
fn take_out(edit tote: Tote, pieces: [Piece]) -> List<Piece> {
  held = tote.take_all()
  for piece in held {
    if not has(pieces, piece) { tote.add(piece) }
  }

  pieces.filter(piece => has(held, piece))
}

// Adds the first of the choices with the most pieces, and then the least priority.
fn refill(edit tote: Tote, own: [Piece], offered: [Piece], bans: [u64]) {
  var choices = List<List<Piece>>.filled(1, copy own)
  for banned in bans {
    var room = tote.room, choice = List<Piece>()
    for piece in offered.filter(each => (each.parcel.marks & banned) == 0) {
      room = room.after(piece.parcel) else continue
      choice.push(piece)
    }

    choices.push(choice)
  }

  choices.sort_by(choice => (-choice.size, choice.sum(piece => piece.priority)))
  for piece in reverse choices[0] { tote.add(piece) }
}

// The marks that each of the four commonest goods clashes with, and then none.
fn common_bans(pieces: [Piece]) -> List<u64> {
  var marks: u64 = 0, distinct = List<u64>()
  for piece in pieces { marks |= piece.parcel.marks }
  all = pieces.map(piece => piece.parcel.marks.rotate_left(32) & marks)
  for bans in all { distinct.push_unique(bans) }
  distinct.sort_by(bans => -all.count(other => other == bans))
  distinct.first_items(4) + [0]
}

// Only an order of more than 200 pieces can run out of effort.
fn trade_in_rounds(edit draft: Layout, optional: [Piece], effort: Size) {
  var budget = if optional.size > 200 { Int(effort) } else { Int.max_value() }
  smallest_first = optional.reversed()
  var waiting = left_out(draft, smallest_first)
  loop {
    before = waiting.size
    for gone in optional {
      at = draft.totes.find_where(tote => has(tote.pieces, gone)) else continue
      budget -= optional.size
      var tote = copy draft.totes[at]
      _ = take_out(edit tote, [gone])
      if not add_pair(edit tote, waiting, smallest_first, edit budget) { continue }
      draft.totes[at] = tote
      for piece in left_out(draft, smallest_first) { _ = draft.add_to_first_fit(piece) }
      waiting = left_out(draft, smallest_first)
    }

    if waiting.size == before { return }
  }
}

// Adds the first two of the waiting pieces that fit together, and returns whether there were any.
// Seeking a partner for one costs effort, unless the one before it in `all` is just like it.
fn add_pair(edit tote: Tote, waiting: [Piece], all: [Piece], edit budget: Int) -> Bool {
  for at, first in waiting {
    room = tote.room.after(first.parcel) else continue
    before = all.get((all.find_where(piece => piece.id == first.id) else 0) - 1)
    is_free = before is some(other) and other.parcel == first.parcel and has(waiting, other)
    if not is_free { budget -= all.size }
    if budget <= 0 { return false }
    second = waiting[at + 1..].first_where(piece => room.fits(piece.parcel)) else continue
    tote.add(first)
    tote.add(second)
    return true
  }

  false
}
