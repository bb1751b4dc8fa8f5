// Takes one piece off a short cart wherever two that are left out would then fit its tote.
//
// A refill goes by one ranking of the pieces, which can't suit every tote. A trade only asks the
// fit test, so it finds the room that a ranking hides.

import ../fit { Room }
import ./layout { Layout, Piece }

// With up to this many pieces to choose from, no trade is missed, whatever the effort.
const max_thorough = 200

// `homes` has the position of each piece's tote, or none if it's left out. `bases` has the room in
// each tote without any of the pieces, and `rooms` has what they leave.
type Trader { pieces: List<Piece>, homes: List<Size?>, bases: List<Room>, rooms: List<Room> }

// Changes which of the `optional` pieces the draft has, but only to get more of them on. They come
// highest priority first, and none that's left out fits as things stand. No other piece moves.
pub fn choose(edit draft: Layout, optional: [Piece], effort: Size) {
  claim draft.differs_only_in(old draft, optional)

  pieces = optional.reversed()
  var (next, held) = draft.without_pieces(pieces)
  var homes = List<Size?>.filled(pieces.size, none)
  for at, own in held {
    for position in own { homes[position] = at }
  }

  var trader = Trader { pieces, homes, bases: next.rooms, rooms: draft.rooms }
  var budget = if pieces.size <= max_thorough { Int.max_value() } else { Int(effort) }

  // Each trade gets one more piece on, so this ends.
  while trader.offer_each(edit budget) {}

  for position, piece in pieces {
    if trader.homes[position] is some(at) { next.add(piece, at) }
  }

  draft = next
}

// Offers the place of each piece on the cart, largest first. Returns whether any was traded.
fn Trader.offer_each(edit self, edit budget: Int) -> Bool {
  var has_traded = false
  for gone in reverse 0..@pieces.size {
    at = @homes[gone] else continue
    budget -= @pieces.size
    if budget <= 0 { break }
    room = @room_without(gone, at)
    (first, second) = @find_pair(room, edit budget) else continue
    (@homes[gone], @rooms[at]) = (none, room)
    for position in [first, second] { @add_if_fits(position, at) }

    // There may be room for more than two, and another tote may take the one that came off.
    for position in 0..@pieces.size { @add_if_fits(position, at) }
    for other in 0..@rooms.size { @add_if_fits(gone, other) }
    has_traded = true
  }

  has_traded
}

fn Trader.room_without(self, gone: Size, at: Size) -> Room {
  var room = @bases[at]
  for position, piece in @pieces {
    if position == gone or @homes[position] != at { continue }
    room = room.after(piece.parcel) else panic("a piece doesn't fit its tote")
  }

  room
}

// Returns the first two left-out pieces that fit the room together.
fn Trader.find_pair(self, room: Room, edit budget: Int) -> (Size, Size)? {
  for first, piece in @pieces {
    if @homes[first] is not none or @follows_its_like(first) { continue }
    rest = room.after(piece.parcel) else continue
    budget -= @pieces.size
    if budget <= 0 { return none }
    for second in first + 1..@pieces.size {
      if @homes[second] is none and rest.fits(@pieces[second].parcel) { return (first, second) }
    }
  }

  none
}

// Whether the piece before this one is left out and just like it, and so has the same partners.
fn Trader.follows_its_like(self, position: Size) -> Bool {
  position > 0
    and @homes[position - 1] is none
    and @pieces[position - 1].parcel == @pieces[position].parcel
}

// A piece that's already on the cart stays where it is.
fn Trader.add_if_fits(edit self, position: Size, at: Size) {
  if @homes[position] is not none { return }
  @rooms[at] = @rooms[at].after(@pieces[position].parcel) else return
  @homes[position] = at
}
