// Shows that parcels can't all fit, when they're so large that only a few go in a tote.
//
// If a portion is just over a third of a tote, then a tote holds only two whole ones. So thirteen
// parcels of a portion each need seven totes, though their total size would fit in five.

part portions_proof

import ../fit { Parcel, Room }
import ./lanes { Lane }
import ./packing { can_fit, put }

// Smaller portions show little that the totals don't. This never changes a plan.
const most_per_tote = 8

pub fn rules_out(empty: Room, tote_count: Size, parcels: [Parcel]) -> Bool {
  claim if result { not can_fit(List.filled(tote_count, empty), parcels) }

  rooms = List.filled(tote_count, empty)
  for lane in 0..4 {
    for per_tote in 1..=most_per_tote {
      portion = lanes.get(empty.space, lane) / (per_tote + 1) + 1
      if is_short(rooms, parcels, lane, portion) { return true }
    }
  }

  false
}

fn is_short(rooms: [Room], parcels: [Parcel], lane: Lane, portion: Int) -> Bool {
  require portion > 0
  claim if result { not can_fit(rooms, parcels) }

  proof portions_fit(rooms, parcels, lane, portion)
  parcels.sum(parcel => lanes.get(parcel.sizes, lane) / portion)
    > rooms.sum(room => lanes.get(room.space, lane) / portion)
}
