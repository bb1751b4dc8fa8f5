// Lemmas for the claim in portions.stet.

part of portions

// A room has at least as many whole portions as the parcels that go in it.
proof fn portions_fit(rooms: [Room], parcels: [Parcel], lane: Lane, portion: Int) {
  require portion > 0
  claim if can_fit(rooms, parcels) { has_portions(rooms, parcels, lane, portion) }
  decreases parcels.size

  last = parcels.last() else return
  rest = parcels[..parcels.size - 1]
  prove every at in 0..rooms.size {
    if rooms[at].fits(last) and can_fit(put(rooms, at, last), rest) {
      has_portions(rooms, parcels, lane, portion)
    }
  } by {
    portions_fit(put(rooms, at, last), rest, lane, portion)
    splitting_loses(lanes.get(rooms[at].space, lane), lanes.get(last.sizes, lane), portion)
  }
}

spec fn has_portions(rooms: [Room], parcels: [Parcel], lane: Lane, portion: Int) -> Bool {
  require portion > 0

  parcels.sum(parcel => lanes.get(parcel.sizes, lane) / portion)
    <= rooms.sum(room => lanes.get(room.space, lane) / portion)
}

proof fn splitting_loses(whole: Int, taken: Int, portion: Int) {
  require portion > 0, 0 <= taken <= whole
  claim taken / portion + (whole - taken) / portion <= whole / portion
}
