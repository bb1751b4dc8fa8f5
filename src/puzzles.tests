// Packing problems for the tests of what rules one out: small ones with a plain way to solve them,
// and large ones that are made from their answers.

import random { Rng }
import ../fit { Parcel, Room, Scale }
import ./goods { Amounts, Item, Kinds }

const limits = Amounts { weight: 20, bulk: 20, chilled: 20, fragile: 20 }

fn measured(item: Item) -> Parcel { Scale(limits).measure(item) else panic("too big") }

pub fn parcel(weight: Size, kinds: Kinds = 0, avoids: Kinds = 0) -> Parcel {
  measured(Item { size: Amounts { weight, bulk: 0 }, kinds, avoids })
}

// A tote holds 20 in each lane.
pub fn room_after(packed: Parcel) -> Room {
  Scale(limits).empty_room().after(packed) else panic("too big")
}

pub fn empty_rooms(count: Size) -> List<Room> { List.filled(count, room_after(parcel(0))) }

fn any_parcel(edit rng: Rng, largest: [Size; 4]) -> Parcel {
  size = Amounts {
    weight: rng.between(0, largest[0]),
    bulk: rng.between(0, largest[1]),
    chilled: rng.between(0, largest[2]),
    fragile: rng.between(0, largest[3]),
  }

  kinds = u32(rng.below(8) & rng.below(8))
  measured(Item { size, kinds, avoids: if rng.chance(0.2) { 1 << rng.below(3) } else { 0 } })
}

pub fn draw(seed: u32) -> (List<Room>, List<Parcel>) {
  var rng = random.new(seed), largest: [Size; 4] = [0; 4]
  for edit size in largest { size = rng.below(14) }
  var rooms = empty_rooms(rng.below(5))
  for edit room in rooms {
    if rng.chance(0.6) { room = room_after(any_parcel(edit rng, largest)) }
  }

  (rooms, List.filled_by(rng.below(10), _ => any_parcel(edit rng, largest)))
}

// How a large puzzle's parcels are drawn. `clash_chance` is for each one to avoid a kind.
data Style { largest: [Size; 4], kinds: Size, clash_chance: F64 }

fn styled_parcel(edit rng: Rng, style: Style, sizes: [Size; 4]) -> Parcel {
  size = Amounts { weight: sizes[0], bulk: sizes[1], chilled: sizes[2], fragile: sizes[3] }
  kinds = u32(rng.below(1 << style.kinds) & rng.below(1 << style.kinds))
  avoids: Kinds = if rng.chance(style.clash_chance) { 1 << rng.below(style.kinds) } else { 0 }
  measured(Item { size, kinds, avoids })
}

fn any_styled_parcel(edit rng: Rng, style: Style) -> Parcel {
  var sizes: [Size; 4] = [0; 4]
  for lane, edit size in sizes { size = rng.between(0, style.largest[lane]) }
  styled_parcel(edit rng, style, sizes)
}

// Returns parcels that fit the room together. If `is_tight`, they use up all that they can of it.
fn load_for(edit rng: Rng, style: Style, room: Room, tries: Size, is_tight: Bool) -> List<Parcel> {
  var left = room, load = List<Parcel>()
  for _ in 0..tries {
    next = any_styled_parcel(edit rng, style)
    left = left.after(next) else continue
    load.push(next)
  }

  if not is_tight { return load }
  var rest: [Size; 4] = [0; 4]
  for lane, free in left.counts() {
    rest[lane] = if style.largest[lane] > 0 { free } else { 0 }
  }

  for _ in 0..8 {
    last = styled_parcel(edit rng, style, rest)
    if left.fits(last) { return load + [last] }
  }

  load
}

// Makes a puzzle that can be solved, by loading each tote and then shuffling the parcels. Most have
// little or no room to spare, and some are past the 64 totes, 64 parcels and 32 classes at which
// the checks start to simplify.
pub fn draw_solvable(edit rng: Rng) -> (List<Room>, List<Parcel>) {
  var largest: [Size; 4] = [0; 4]
  for edit size in largest {
    size = if rng.chance(0.4) { 0 } else { rng.between(1, 16) }
  }

  style = Style {
    largest,
    kinds: [1, 2, 3, 4, 8, 32][rng.below(6)],
    clash_chance: [0.0, 0.1, 0.3, 0.8][rng.below(4)],
  }

  count = if rng.chance(0.1) { rng.between(62, 67) } else { rng.between(1, 2 << rng.below(5)) }
  (packed_chance, tight_chance) = (F64(rng.below(3)) / 2.0, [0.0, 0.8, 1.0, 1.0][rng.below(4)])
  tries = rng.between(1, 2 << rng.below(4))
  var rooms = empty_rooms(count), parcels = List<Parcel>()
  for at in 0..count {
    if at > 0 and rng.chance(0.2) {
      rooms[at] = rooms[at - 1]
    } else if rng.chance(packed_chance) {
      // One with no size leaves a room that only differs from an empty one in its bans.
      packed = if rng.chance(0.3) {
        styled_parcel(edit rng, style, [0; 4])
      } else {
        any_styled_parcel(edit rng, style)
      }

      rooms[at] = room_after(packed)
    }

    is_tight = rng.chance(tight_chance)
    parcels.append(load_for(edit rng, style, rooms[at], tries, is_tight))
  }

  rng.shuffle(edit parcels)
  (rooms, parcels)
}

// Tries every way.
pub fn can_fit(rooms: [Room], parcels: [Parcel]) -> Bool {
  first = parcels.first() else return true
  for at, room in rooms {
    var rest = copy rooms
    rest[at] = room.after(first) else continue
    if can_fit(rest, parcels[1..]) { return true }
  }

  false
}
