// The cart as a search sees it: packed words, with no real units.

part layout_proof

import ../fit { Parcel, Room }
import ./lanes { Lane }
import ./packing { free_in, needed }

// An item that's free to move. The higher its priority, the harder it is to find room for.
pub data Piece { id: Size, parcel: Parcel, priority: F64 = 0.0 }

// What makes a piece the same one, whatever a search does to its priority.
pub data Key { id: Size, parcel: Parcel }

pub spec fn Piece.key(self) -> Key { Key { id: @id, parcel: @parcel } }

pub spec fn has_piece(pieces: [Piece], key: Key) -> Bool {
  any piece in pieces { piece.key() == key }
}

pub spec fn has_id(pieces: [Piece], id: Int) -> Bool {
  any piece in pieces { piece.id == id }
}

// `base` is the room that the packed items leave. They aren't pieces, so a search can't move them.
pub data Tote { number: Size, has_packed: Bool, base: Room }

pub fn Tote.add_packed(edit self, parcel: Parcel) {
  @base = @base.after(parcel) else panic("a packed item doesn't fit its tote")
  @has_packed = true
}

// A piece, and the position of its tote.
pub data Placed { piece: Piece, at: Size }

// A piece only gets in through `add`, so a search can't overfill a tote or mix what must stay
// apart.
pub type Layout {
  pub readonly empty: Room,
  pub readonly max_totes: Size,
  pub readonly totes: List<Tote>,          // Just those in use, in order of their numbers.
  pub readonly rooms: List<Room>,          // What's left in each of them.
  pub readonly placed: List<Placed> = [],  // In the order added, which breaks ties of priority.
}
  claim @rooms.size == @totes.size and are_on_cart(@totes, @empty, @max_totes)
  claim every each in @placed { each.at < @totes.size }
  claim every at, tote in @totes { room_left(tote.base, @placed, at) == @rooms[at] }

// The totes are in order, each has a number on the cart, and only packed items take from a base.
pub spec fn are_on_cart(totes: [Tote], empty: Room, max_totes: Int) -> Bool {
  every at, tote in totes {
    at <= tote.number < max_totes
      and (tote.has_packed or tote.base == empty)
      and every earlier in 0..at { totes[earlier].number < tote.number }
  }
}

// What the fit test leaves of `base` as it lets in each piece of the tote at `at`, or none if it
// refuses one.
pub spec fn room_left(base: Room, placed: [Placed], at: Int) -> Room? {
  last = placed.last() else return base
  room = try room_left(base, placed[..placed.size - 1], at)
  if last.at == at { room.after(last.piece.parcel) } else { room }
}

// It's for the same cart, and has the same totes of packed items.
pub spec fn Layout.keeps_cart_of(self, before: Layout) -> Bool {
  @empty == before.empty and @max_totes == before.max_totes and every tote: Tote {
    if tote.has_packed { @totes.has(tote) == before.totes.has(tote) }
  }
}

pub spec fn Layout.holds(self, key: Key) -> Bool {
  any each in @placed { each.piece.key() == key }
}

pub spec fn Layout.holds_id(self, id: Int) -> Bool {
  any each in @placed { each.piece.id == id }
}

// It's for the same cart, and only these pieces have come or gone.
pub spec fn Layout.differs_only_in(self, before: Layout, pieces: [Piece]) -> Bool {
  @keeps_cart_of(before) and every key: Key {
    if @holds(key) {
      before.holds(key) or has_piece(pieces, key)
    } else if before.holds(key) {
      has_id(pieces, key.id)
    }
  }
}

// Whether any arrangement at all gets these pieces into its totes, along with those that it has.
pub spec fn Layout.could_take(self, pieces: [Piece]) -> Bool {
  parcels = @placed.map(each => each.piece.parcel) + pieces.map(piece => piece.parcel)
  packing.can_fit(@totes.map(tote => tote.base), parcels)
}

// The layout starts with no pieces, and with memory for `expected` of them.
pub fn Layout.new(
  empty: Room,
  max_totes: Size,
  take totes: List<Tote>,
  expected: Size = 0,
) -> Layout {
  proved require are_on_cart(totes, empty, max_totes)

  rooms = totes.map(tote => tote.base)
  var draft = Layout { empty, max_totes, totes, rooms }
  draft.placed.reserve(expected)
  draft
}

pub fn Layout.add(edit self, piece: Piece, at: Size) {
  claim every key: Key { @holds(key) == ((old self).holds(key) or key == piece.key()) }

  @rooms[at] = @rooms[at].after(piece.parcel) else panic("a piece doesn't fit its tote")
  @placed.push(Placed { piece, at })
}

// Takes every piece out, and returns them.
pub fn Layout.take_all(edit self) -> List<Piece> {
  claim @placed.is_empty() and every key: Key { has_piece(result, key) == (old self).holds(key) }

  for at, tote in @totes { @rooms[at] = tote.base }
  all = @placed.map(each => each.piece)
  @placed.clear()
  all
}

// Returns a layout without one of the totes, and that tote's pieces, highest priority first.
pub fn Layout.without_tote(self, gone: Size) -> (Layout, List<Piece>) {
  claim if not @totes[gone].has_packed { result.0.keeps_cart_of(self) }
  claim every key: Key {
    @holds(key) == (result.0.holds(key) or has_piece(result.1, key))
  }

  var fewer = Layout(@empty, @max_totes, @totes[..gone] + @totes[gone + 1..], @placed.size)
  var out = List<Piece>()
  for done, Placed { piece, at } in @placed {
    invariant every key: Key {
      (fewer.holds(key) or has_piece(out, key))
        == any each in @placed[..done] { each.piece.key() == key }
    }

    if at == gone { out.push(piece) } else { fewer.add(piece, at - Int(at > gone)) }
  }

  sort_hardest_first(edit out)
  (fewer, out)
}

// Returns a layout without any of these pieces. It also returns those that each tote loses, as
// their positions in `pieces`.
pub fn Layout.without_pieces(self, pieces: [Piece]) -> (Layout, List<List<Size>>) {
  claim result.0.differs_only_in(self, pieces)

  var positions = Map<Size, Size>()
  for position, piece in pieces {
    invariant every id: Size {
      if positions.has(id) { has_id(pieces, id) }
    }

    positions[piece.id] = position
  }

  var rest = Layout(@empty, @max_totes, @totes, @placed.size)
  var lost = List<List<Size>>.filled(@totes.size, [])
  for done, Placed { piece, at } in @placed {
    invariant every key: Key {
      if rest.holds(key) { @holds(key) }
    }

    invariant every each in @placed[..done] {
      rest.holds(each.piece.key()) or has_id(pieces, each.piece.id)
    }

    if positions.get(piece.id) is some(position) {
      lost[at].push(position)
    } else {
      rest.add(piece, at)
    }
  }

  (rest, lost)
}

// Puts the piece in the first tote that it fits as things stand, and returns whether there was one.
pub fn Layout.add_to_first_fit(edit self, piece: Piece) -> Bool {
  claim every key: Key {
    @holds(key) == ((old self).holds(key) or (result and key == piece.key()))
  }

  at = @rooms.find_where(room => room.fits(piece.parcel)) else return false
  @add(piece, at)
  true
}

pub fn Layout.has_spare_tote(self) -> Bool { @totes.size < @max_totes }

// Puts the piece in a tote of its own, and returns whether the cart had one to spare.
pub fn Layout.add_to_spare_tote(edit self, piece: Piece) -> Bool {
  claim result == (old self).has_spare_tote() and @totes.size == old @totes.size + Int(result)
  claim @keeps_cart_of(old self)
  claim every key: Key {
    @holds(key) == ((old self).holds(key) or (result and key == piece.key()))
  }

  if not @has_spare_tote() { return false }
  number = @lowest_spare_number()
  if number < @totes.size {
    for edit later in @placed { later.at += Int(later.at >= number) }
  }

  prove every at, tote in @totes {
    room_left(tote.base, @placed, at + Int(at >= number)) == @rooms[at]
  } by {
    same_pieces_leave_same_room(tote.base, old @placed, at, @placed, at + Int(at >= number))
  }

  proof no_pieces_leave_base(@empty, @placed, number)
  @totes.insert(number, Tote { number, has_packed: false, base: @empty })
  @rooms.insert(number, @empty)
  @add(piece, number)
  true
}

// Numbers the totes from 0 with no gaps.
pub fn Layout.renumber(edit self) {
  for number, edit tote in @totes { tote.number = number }
}

// Puts the totes on a cart of another size, and numbers them from 0.
pub fn Layout.move_to_cart(edit self, max_totes: Size) {
  proved require @totes.size <= max_totes

  @renumber()
  @max_totes = max_totes
}

fn Layout.lowest_spare_number(self) -> Size {
  claim result <= @totes.size
  claim every at, tote in @totes {
    if at < result { tote.number == at } else { tote.number > at }
  }

  for at, tote in @totes {
    if tote.number != at { return at }
  }

  @totes.size
}

// Returns the tote that each id's piece is in, if any.
pub fn Layout.totes_by_id(self, id_count: Size) -> List<Size?> {
  claim result.size == id_count
  claim every each in @placed {
    each.piece.id < id_count and result[each.piece.id] is not none
  }

  claim every id, found in result {
    if found is some(tote) {
      any each in @placed { each.piece.id == id and @totes[each.at].number == tote }
    }
  }

  var found = List<Size?>.filled(id_count, none)
  for Placed { piece, at } in @placed { found[piece.id] = @totes[at].number }
  found
}

// Gives each piece its priority, which is its share of a tote in each lane, weighted by how many
// totes' worth of that lane they all need, to the `power`. The mean is 1, unless no piece has any
// size.
pub fn rank(edit pieces: [Piece], empty: Room, power: Int = 1) {
  claim every key: Key { has_piece(pieces, key) == has_piece(old pieces, key) }
  claim pieces.map(piece => piece.id) == (old pieces).map(piece => piece.id)

  var needed = [0; 4]
  for piece in pieces {
    for lane, count in piece.parcel.counts() { needed[lane] += count }
  }

  var prices = [0.0; 4], total = 0.0
  for lane, capacity in empty.counts() {
    if capacity == 0 { continue }
    totes_needed = F64(needed[lane]) / F64(capacity)
    weight = totes_needed.powi(power)
    prices[lane] = weight / F64(capacity)
    total += weight * totes_needed
  }

  to_mean_of_one = if total > 0.0 { F64(pieces.size) / total } else { 0.0 }
  for edit piece in pieces {
    var price = 0.0
    for lane, count in piece.parcel.counts() { price += F64(count) * prices[lane] }
    piece.priority = price * to_mean_of_one
  }
}

// Up to this many, it's quicker to count those ahead of each piece, since that takes no branches.
const most_to_count = 400

// Pieces of equal priority keep their order.
pub simd fn sort_hardest_first(edit pieces: [Piece]) {
  claim every key: Key { has_piece(pieces, key) == has_piece(old pieces, key) }

  if pieces.size > most_to_count {
    pieces.sort_by(piece => -piece.priority)
    return
  }

  // No priority is negative, so their bits sort as they do. Unlike floats, any two are in order,
  // so no two pieces can get the same position.
  unsorted = copy pieces
  ranks = pieces.map(piece => piece.priority.bits())
  for at, piece in unsorted {
    invariant every each in pieces { has_piece(unsorted, each.key()) }
    invariant every done in 0..at {
      pieces[count_ahead(ranks, done)].key() == unsorted[done].key()
    }

    rank = ranks[at]
    var ahead: Size = 0
    for other in ranks[..at] { ahead += Int(other >= rank) }
    for other in ranks[at..] { ahead += Int(other > rank) }
    prove ahead == count_ahead(ranks, at)
    prove every done in 0..at { count_ahead(ranks, done) != ahead } by {
      positions_differ(ranks, done, at)
    }

    pieces[ahead] = piece
  }
}
