// The cart as a search sees it: packed words, with no real units.

import arrays
import ../fit { Parcel, Room }

// Even a piece with no size can be in the way, by clashing with another.
const least_heft = 0.001

// An item that's free to move. Its heft says how hard it looks to find room for. Its priority
// starts out the same, and rises whenever it does turn out hard.
pub data Piece { id: Size, parcel: Parcel, heft: F64, priority: F64 }

// A piece only gets in through `add`, so a search can't overfill a tote or mix what must stay
// apart.
pub type Tote {
  pub number: Size,
  pub readonly has_packed: Bool,
  base: Room,  // What the packed items leave. They aren't pieces, so a search can't move them.
  pub readonly room: Room,
  pub readonly pieces: List<Piece> = [],  // The highest priority comes first.
}

pub fn Tote.new(number: Size, empty: Room, packed: [Parcel]) -> Tote {
  var base = empty
  for parcel in packed {
    base = base.after(parcel) else panic("a packed item doesn't fit its tote")
  }

  Tote { number, has_packed: not packed.is_empty(), base, room: base }
}

pub fn Tote.add(edit self, piece: Piece) {
  @room = @room.after(piece.parcel) else panic("a piece was added to a tote that it doesn't fit")
  @pieces.insert(@pieces.partition_point(held => held.priority >= piece.priority), piece)
}

// Adds the piece first and then as many of the others as still fit, and pushes the rest to `out`.
pub fn Tote.swap_in(edit self, piece: Piece, edit out: List<Piece>) {
  others = replace(edit @pieces, [])
  @pieces.reserve(others.size + 1)
  @room = @base
  @add(piece)
  for other in others {
    if @room.fits(other.parcel) { @add(other) } else { out.push(other) }
  }
}

// Returns the total priority of what `swap_in` would push out, if that's under `to_beat`. This is
// the search's hot loop.
pub fn Tote.swap_cost(self, parcel: Parcel, to_beat: F64) -> F64? {
  var room = try @base.after(parcel), cost = 0.0
  for other in @pieces {
    if room.after(other.parcel) is some(rest) {
      room = rest
    } else {
      cost += other.priority
      if cost >= to_beat { return none }
    }
  }

  cost
}

// `totes` has just the totes that are in use, in order of their numbers.
pub data Layout { empty: Room, max_totes: Size, totes: List<Tote> = [] }

// Puts the piece in the first tote that it fits as things stand, and returns whether there was one.
pub fn Layout.add_to_first_fit(edit self, piece: Piece) -> Bool {
  edit tote = @totes.first_where(each => each.room.fits(piece.parcel)) else return false
  tote.add(piece)
  true
}

// Puts the piece in a tote of its own, and returns whether the cart had one to spare.
pub fn Layout.add_to_spare_tote(edit self, piece: Piece) -> Bool {
  if @totes.size >= @max_totes { return false }
  number = @lowest_spare_number()
  @totes.insert(number, Tote(number, @empty, []))
  @totes[number].add(piece)
  true
}

fn Layout.lowest_spare_number(self) -> Size {
  for at, tote in @totes {
    if tote.number != at { return at }
  }

  @totes.size
}

// Returns the tote that each id's piece is in, if any.
pub fn Layout.totes_by_id(self, id_count: Size) -> List<Size?> {
  var found = List<Size?>.filled(id_count, none)
  for tote in @totes {
    for piece in tote.pieces { found[piece.id] = tote.number }
  }

  found
}

// Makes a piece of each id and parcel, highest priority first. A piece's heft is its share of a
// tote in each lane, weighted by how many totes' worth of that lane all of them need.
pub fn rank(parcels: [(Size, Parcel)], empty: Room) -> List<Piece> {
  // The 1 keeps a lane that has no capacity from dividing by zero.
  capacities = arrays.map(empty.counts(), count => F64(count + 1))
  var prices = [0.0; 4]
  for (_, parcel) in parcels {
    for lane, count in parcel.counts() { prices[lane] += F64(count) / capacities[lane].powi(2) }
  }

  var pieces = List<Piece>()
  for (id, parcel) in parcels {
    var heft = least_heft
    for lane, count in parcel.counts() { heft += F64(count) * prices[lane] }
    pieces.push(Piece { id, parcel, heft, priority: heft })
  }

  pieces.sort_by(piece => -piece.priority)
  pieces
}
