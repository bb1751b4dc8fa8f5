// Leaves the fewest possible pieces off the cart, by trying every way. It's for small orders.

import ../fit { Room }
import ./layout { Key, Layout, Piece, has_piece }

// An order of this many items has only about 20,000 ways to share out some of them.
const max_items = 8

// Counts a tote's packed items as one, since they stay together.
pub fn is_small(draft: Layout, left_out: Size) -> Bool {
  draft.totes.count(tote => tote.has_packed) + draft.placed.size + left_out <= max_items
}

// Rearranges the draft, if there's any way to leave out fewer than `left_out` of the `optional`
// pieces. Its other pieces may move, but they stay on the cart.
pub fn choose(edit draft: Layout, optional: [Piece], left_out: Size) {
  claim draft.differs_only_in(old draft, optional)

  var (better, _) = draft.without_pieces(optional)
  kept = better.take_all().sorted_by(piece => piece.id)
  pieces = kept + optional
  var rooms = copy better.rooms, homes = List<Size?>.filled(pieces.size, none)
  for skips in 0..left_out {
    if not can_place(edit rooms, pieces, optional.size, skips, edit homes) { continue }
    for index, piece in pieces {
      invariant every key: Key {
        if better.holds(key) { has_piece(pieces, key) }
      }

      invariant every done in 0..min(index, pieces.size - optional.size) {
        better.holds(pieces[done].key())
      }

      if homes[index] is some(at) { better.add(piece, at) }
    }

    draft = better
    return
  }
}

// Whether the pieces fit, if up to `skips` of the last `optional` are left out. If so, `homes` has
// each one's position in the rooms. If not, the rooms are as they were.
// allow(deep-input): there are at most `max_items` pieces.
fn can_place(
  edit rooms: [Room],
  pieces: [Piece],
  optional: Size,
  skips: Size,
  edit homes: [Size?],
) -> Bool {
  require homes.size == pieces.size
  claim if result {
    every index in 0..pieces.size - optional { homes[index] is not none }
  }

  claim terminates

  piece = pieces.first() else return true
  for at in 0..rooms.size {
    room = rooms[at]
    if rooms[..at].has(room) { continue }  // One just like it has been tried.
    rooms[at] = room.after(piece.parcel) else continue
    homes[0] = at
    if can_place(edit rooms, pieces[1..], optional, skips, edit homes[1..]) { return true }
    rooms[at] = room
  }

  homes[0] = none
  skips > 0
    and pieces.size <= optional
    and can_place(edit rooms, pieces[1..], optional, skips - 1, edit homes[1..])
}
