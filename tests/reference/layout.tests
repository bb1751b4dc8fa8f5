// The reference planner's cart: a list of totes, each with a list of pieces.

import totes/fit { Parcel, Room }

// An item that's free to move. The higher its priority, the harder it is to find room for.
pub data Piece { id: Size, parcel: Parcel, priority: F64 }

// A piece only gets in through `add`, so a search can't overfill a tote or mix what must stay
// apart.
pub type Tote {
  pub number: Size,
  pub readonly has_packed: Bool,
  base: Room,  // What the packed items leave. They aren't pieces, so a search can't move them.
  pub readonly room: Room,
  pub readonly pieces: List<Piece> = [],  // The highest priority comes first.
}

pub fn Tote.new(number: Size, empty: Room, packed: [Parcel]) -> Tote {
  var base = empty
  for parcel in packed {
    base = base.after(parcel) else panic("a packed item doesn't fit its tote")
  }

  Tote { number, has_packed: not packed.is_empty(), base, room: base }
}

pub fn Tote.add(edit self, piece: Piece) {
  @room = @room.after(piece.parcel) else panic("a piece was added to a tote that it doesn't fit")
  @pieces.insert(@pieces.partition_point(held => held.priority >= piece.priority), piece)
}

pub fn Tote.take_all(edit self) -> List<Piece> {
  @room = @base
  replace(edit @pieces, [])
}

// Adds the piece first and then as many of the others as still fit, and pushes the rest to `out`.
pub fn Tote.swap_in(edit self, piece: Piece, edit out: List<Piece>) {
  others = replace(edit @pieces, [])
  @pieces.reserve(others.size + 1)
  @room = @base
  @add(piece)
  for other in others {
    if @room.fits(other.parcel) { @add(other) } else { out.push(other) }
  }
}

// Returns the total priority of what `swap_in` would push out, if that's under `to_beat`.
pub fn Tote.swap_cost(self, parcel: Parcel, to_beat: F64) -> F64? {
  var room = try @base.after(parcel), cost = 0.0
  for other in @pieces {
    if room.after(other.parcel) is some(rest) {
      room = rest
    } else {
      cost += other.priority
      if cost >= to_beat { return none }
    }
  }

  cost
}

// `totes` has just the totes that are in use, in order of their numbers. `taken` has the numbers of
// those that other orders have, on a shared cart.
pub data Layout { empty: Room, max_totes: Size, totes: List<Tote> = [], taken: List<Size> = [] }

// Puts the piece in the first tote that it fits as things stand, and returns whether there was one.
pub fn Layout.add_to_first_fit(edit self, piece: Piece) -> Bool {
  edit tote = @totes.first_where(each => each.room.fits(piece.parcel)) else return false
  tote.add(piece)
  true
}

// Puts the piece in a tote of its own, and returns whether the cart had one to spare.
pub fn Layout.add_to_spare_tote(edit self, piece: Piece) -> Bool {
  if @totes.size + @taken.size >= @max_totes { return false }
  number = @lowest_spare_number()
  at = @totes.count(tote => tote.number < number)
  @totes.insert(at, Tote(number, @empty, []))
  @totes[at].add(piece)
  true
}

fn Layout.lowest_spare_number(self) -> Size {
  numbers = (@totes.map(tote => tote.number) + @taken).sorted()
  for at, number in numbers {
    if number != at { return at }
  }

  numbers.size
}

// Returns the tote that each id's piece is in, if any.
pub fn Layout.totes_by_id(self, id_count: Size) -> List<Size?> {
  var found = List<Size?>.filled(id_count, none)
  for tote in @totes {
    for piece in tote.pieces { found[piece.id] = tote.number }
  }

  found
}

// Makes a piece of each id and parcel, highest priority first. A piece's priority is its share of a
// tote in each lane, weighted by how many totes' worth of that lane they all need, to the `power`.
// The mean is 1, unless no piece has any size.
pub fn rank(parcels: [(Size, Parcel)], empty: Room, power: Int = 1) -> List<Piece> {
  var prices = [0.0; 4], total = 0.0
  for lane, capacity in empty.counts() {
    if capacity == 0 { continue }
    totes_needed = F64(parcels.sum(((_, parcel)) => parcel.counts()[lane])) / F64(capacity)
    prices[lane] = totes_needed.powi(power) / F64(capacity)
    total += totes_needed.powi(power) * totes_needed
  }

  to_mean_of_one = if total > 0.0 { F64(parcels.size) / total } else { 0.0 }
  var pieces = List<Piece>()
  for (id, parcel) in parcels {
    var price = 0.0
    for lane, count in parcel.counts() { price += F64(count) * prices[lane] }
    pieces.push(Piece { id, parcel, priority: price * to_mean_of_one })
  }

  pieces.sort_by(piece => -piece.priority)
  pieces
}
