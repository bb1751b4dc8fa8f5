// Lemmas for the claims in layout.stet.

part of layout

proof fn same_pieces_leave_same_room(base: Room, a: [Placed], a_at: Int, b: [Placed], b_at: Int) {
  require a.size == b.size
  require every i in 0..a.size {
    a[i].piece.parcel == b[i].piece.parcel and (a[i].at == a_at) == (b[i].at == b_at)
  }

  claim room_left(base, a, a_at) == room_left(base, b, b_at)

  if a.size > 0 {
    same_pieces_leave_same_room(base, a[..a.size - 1], a_at, b[..b.size - 1], b_at)
  }
}

proof fn no_pieces_leave_base(base: Room, placed: [Placed], at: Int) {
  require every each in placed { each.at != at }
  claim room_left(base, placed, at) == base
}

// How many pieces sort ahead of the one at `at`.
spec fn count_ahead(ranks: [u64], at: Int) -> Int {
  require 0 <= at < ranks.size
  claim 0 <= result < ranks.size

  rank = ranks[at]
  ranks[..at].count(other => other >= rank) + ranks[at..].count(other => other > rank)
}

proof fn positions_differ(ranks: [u64], a: Int, b: Int) {
  require 0 <= a < b < ranks.size
  claim count_ahead(ranks, a) != count_ahead(ranks, b)

  // Whichever of the two goes first is ahead of the other, and so is all that's ahead of it.
  (x, y) = (ranks[a], ranks[b])
  (start, middle, end) = (ranks[..a], ranks[a + 1..b], ranks[b + 1..])
  prove count_ahead(ranks, a)
    == start.count(r => r >= x) + middle.count(r => r > x) + Int(y > x) + end.count(r => r > x)
  prove count_ahead(ranks, b)
    == start.count(r => r >= y) + Int(x >= y) + middle.count(r => r >= y) + end.count(r => r > y)
}

// Pieces that could go in could also go in backward.
pub proof fn could_take_reversed(draft: Layout, pieces: [Piece]) {
  claim if draft.could_take(pieces) { draft.could_take(pieces.reversed()) }

  (held, added) = (draft.placed.map(each => each.piece.parcel), pieces.map(piece => piece.parcel))
  prove pieces.reversed().map(piece => piece.parcel) == added.reversed()
  packing.fewer_fit(draft.totes.map(tote => tote.base), held + added.reversed(), held + added)
}

// However the pieces are moved about, they leave the same room in all.
pub proof fn needs_total_room(draft: Layout, pieces: [Piece], lane: Lane) {
  claim if draft.could_take(pieces) {
    needed(pieces.map(piece => piece.parcel), lane) <= free_in(draft.rooms, lane)
  }

  bases = draft.totes.map(tote => tote.base)
  parcels = draft.placed.map(each => each.piece.parcel) + pieces.map(piece => piece.parcel)
  packing.totals_fit(bases, parcels, lane)
  rooms_add_up(bases, draft.placed, draft.rooms, lane)
}

proof fn rooms_add_up(bases: [Room], placed: [Placed], rooms: [Room], lane: Lane) {
  require rooms.size == bases.size, every each in placed { each.at < bases.size }
  require every at, base in bases { room_left(base, placed, at) == rooms[at] }
  claim free_in(rooms, lane) + needed(placed.map(each => each.piece.parcel), lane)
    == free_in(bases, lane)
  decreases placed.size

  if placed.last() is some(last) {
    earlier = placed[..placed.size - 1]
    if room_left(bases[last.at], earlier, last.at) is some(room) {
      rooms_add_up(bases, earlier, rooms.with_item_at(last.at, room), lane)
    }
  } else {
    prove rooms == bases
  }
}
