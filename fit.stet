// The fit test by itself, for callers who write their own search.
//
// A Scale turns each item into a Parcel, once. A Room then says whether a parcel can join a tote,
// with one subtraction for all four limits and one AND for the goods that must stay apart.

pub module

part fit_proof

must not panic

import ./src/gauge { Gauge }
import ./src/goods
import ./src/lanes

pub type Amounts = goods.Amounts
pub type Item = goods.Item

// Measures items for totes of one size. Use its parcels only with its own rooms.
pub type Scale { weight: Gauge, bulk: Gauge, chilled: Gauge, fragile: Gauge }

// An item in two words. `marks` has its kinds in the low half, and those it avoids in the high
// half.
pub type Parcel { internal readonly sizes: u64, internal readonly marks: u64 }
  claim lanes.is_sizes(@sizes)

// What a tote can still take. `bans` has the marks of its contents with their halves swapped, so
// that one AND tests for a clash in both directions.
pub type Room { internal readonly space: u64, internal readonly bans: u64 }
  claim lanes.is_space(@space)

pub fn Scale.new(limits: Amounts) -> Scale {
  claim result.limits() == limits

  Scale {
    weight: Gauge(limits.weight),
    bulk: Gauge(limits.bulk),
    chilled: Gauge(limits.chilled),
    fragile: Gauge(limits.fragile),
  }
}

// Returns the room in an empty tote.
pub fn Scale.empty_room(self) -> Room {
  claim @accounts_for(result, [])

  sizes = lanes.join(@weight.capacity, @bulk.capacity, @chilled.capacity, @fragile.capacity)
  Room { space: lanes.space_for(sizes), bans: 0 }
}

// Returns none if the item is over one of the limits by itself.
pub inline fn Scale.measure(self, item: Item) -> Parcel? {
  claim (result is not none) == goods.are_within([item], @limits())
  claim if result is some(parcel) { @stands_for(parcel, item) and @empty_room().fits(parcel) }

  sizes = lanes.join(
    try @weight.count(item.size.weight),
    try @bulk.count(item.size.bulk),
    try @chilled.count(item.size.chilled),
    try @fragile.count(item.size.fragile),
  )

  Parcel { sizes, marks: marks_of(item) }
}

fn marks_of(item: Item) -> u64 { u64(item.kinds) | (u64(item.avoids) << 32) }

// Whether the parcel can join this tote. It has no branches.
pub fn Room.fits(self, parcel: Parcel) -> Bool {
  claim result == (lanes.has_room(@space, parcel.sizes) and (@bans & parcel.marks) == 0)
  claim never allocates

  lanes.fits(@space, @bans, parcel.sizes, parcel.marks)
}

// Returns the room that's left once the parcel is in, or none if it doesn't fit.
pub fn Room.after(self, parcel: Parcel) -> Room? {
  claim (result is not none) == @fits(parcel)

  if not @fits(parcel) { return none }
  Room { space: lanes.subtract(@space, parcel.sizes), bans: @bans | lanes.bans_for(parcel.marks) }
}

// The parcel's rounded weight, bulk, chilled space and fragile space, to rank placements by.
pub fn Parcel.counts(self) -> [Int; 4] { lanes.split(@sizes) }

// What's free in each lane, in the same order and units as a parcel's counts.
pub fn Room.counts(self) -> [Int; 4] { lanes.split(@space) }
