// The cart as a search sees it: packed words, with no real units.

import arrays
import ../fit { Parcel, Room }

// Even a piece with no size can be in the way, by clashing with another.
const least_priority = 0.001

// An item that's free to move. The higher its priority, the harder it is to find room for.
pub data Piece { id: Size, parcel: Parcel, priority: F64 }

// A piece only gets in through `add`, so a search can't overfill a tote or mix what must stay
// apart.
pub type Tote { pub readonly room: Room, pub readonly pieces: List<Piece> = [] }

pub fn Tote.new(empty: Room) -> Tote { Tote { room: empty } }

pub fn Tote.add(edit self, piece: Piece) {
  @room = @room.after(piece.parcel) else panic("a piece was added to a tote that it doesn't fit")
  @pieces.push(piece)
}

// Totes are listed as they're needed, so a cart may have far more than `totes` does.
pub data Layout { empty: Room, max_totes: Size, totes: List<Tote> = [] }

// Puts the piece in the first tote that it fits as things stand, and returns whether there was one.
pub fn Layout.add_to_first_fit(edit self, piece: Piece) -> Bool {
  edit tote = @totes.first_where(each => each.room.fits(piece.parcel)) else return false
  tote.add(piece)
  true
}

// Puts the piece in a tote of its own, and returns whether the cart had one to spare.
pub fn Layout.add_to_spare_tote(edit self, piece: Piece) -> Bool {
  if @totes.size >= @max_totes { return false }
  var tote = Tote(@empty)
  tote.add(piece)
  @totes.push(tote)
  true
}

// Returns the tote that each id's piece is in, if any.
pub fn Layout.totes_by_id(self, id_count: Size) -> List<Size?> {
  var found = List<Size?>.filled(id_count, none)
  for number, tote in @totes {
    for piece in tote.pieces { found[piece.id] = number }
  }

  found
}

// Makes a piece of each id and parcel, highest priority first. A piece's priority is its share of a
// tote in each lane, weighted by how many totes' worth of that lane all of them need.
pub fn rank(parcels: [(Size, Parcel)], empty: Room) -> List<Piece> {
  // The 1 keeps a lane that has no capacity from dividing by zero.
  capacities = arrays.map(empty.counts(), count => F64(count + 1))
  var prices = [0.0; 4]
  for (_, parcel) in parcels {
    for lane, count in parcel.counts() { prices[lane] += F64(count) / capacities[lane].powi(2) }
  }

  var pieces = List<Piece>()
  for (id, parcel) in parcels {
    var priority = least_priority
    for lane, count in parcel.counts() { priority += F64(count) * prices[lane] }
    pieces.push(Piece { id, parcel, priority })
  }

  pieces.sort_by(piece => -piece.priority)
  pieces
}
