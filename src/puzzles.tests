// Small packing problems, and a plain way to solve them, for the tests of what rules one out.

import random { Rng }
import ../fit { Parcel, Room, Scale }
import ./goods { Amounts, Item, Kinds }

const limits = Amounts { weight: 20, bulk: 20, chilled: 20, fragile: 20 }

fn measured(item: Item) -> Parcel { Scale(limits).measure(item) else panic("too big") }

pub fn parcel(weight: Size, kinds: Kinds = 0, avoids: Kinds = 0) -> Parcel {
  measured(Item { size: Amounts { weight, bulk: 0 }, kinds, avoids })
}

// A tote holds 20 in each lane.
pub fn room_after(packed: Parcel) -> Room {
  Scale(limits).empty_room().after(packed) else panic("too big")
}

pub fn empty_rooms(count: Size) -> List<Room> { List.filled(count, room_after(parcel(0))) }

fn any_parcel(edit rng: Rng, largest: [Size; 4]) -> Parcel {
  size = Amounts {
    weight: rng.between(0, largest[0]),
    bulk: rng.between(0, largest[1]),
    chilled: rng.between(0, largest[2]),
    fragile: rng.between(0, largest[3]),
  }

  kinds = u32(rng.below(8) & rng.below(8))
  measured(Item { size, kinds, avoids: if rng.chance(0.2) { 1 << rng.below(3) } else { 0 } })
}

pub fn draw(seed: u32) -> (List<Room>, List<Parcel>) {
  var rng = random.new(seed), largest: [Size; 4] = [0; 4]
  for edit size in largest { size = rng.below(14) }
  var rooms = empty_rooms(rng.below(5))
  for edit room in rooms {
    if rng.chance(0.6) { room = room_after(any_parcel(edit rng, largest)) }
  }

  (rooms, List.filled_by(rng.below(10), _ => any_parcel(edit rng, largest)))
}

// Tries every way.
pub fn can_fit(rooms: [Room], parcels: [Parcel]) -> Bool {
  first = parcels.first() else return true
  for at, room in rooms {
    var rest = copy rooms
    rest[at] = room.after(first) else continue
    if can_fit(rest, parcels[1..]) { return true }
  }

  false
}
