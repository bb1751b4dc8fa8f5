// Ties the packed words to the caller's real units. The proof that a plan's totes are safe rests
// on this (totes_proof.stet), and so does the law for a caller's own search (proved.stet).

part of fit

pub spec fn Scale.limits(self) -> Amounts {
  Amounts {
    weight: @weight.limit,
    bulk: @bulk.limit,
    chilled: @chilled.limit,
    fragile: @fragile.limit,
  }
}

// The parcel is at least as large as the item in every lane, and has its marks.
pub spec fn Scale.stands_for(self, parcel: Parcel, item: Item) -> Bool {
  @weight.covers(lanes.get(parcel.sizes, 0), item.size.weight)
    and @bulk.covers(lanes.get(parcel.sizes, 1), item.size.bulk)
    and @chilled.covers(lanes.get(parcel.sizes, 2), item.size.chilled)
    and @fragile.covers(lanes.get(parcel.sizes, 3), item.size.fragile)
    and parcel.marks == marks_of(item)
}

// The room has given up at least as much as the items take, and bans all that they clash with.
pub spec fn Scale.accounts_for(self, room: Room, items: [Item]) -> Bool {
  has_given(@weight, lanes.get(room.space, 0), items.sum(item => item.size.weight))
    and has_given(@bulk, lanes.get(room.space, 1), items.sum(item => item.size.bulk))
    and has_given(@chilled, lanes.get(room.space, 2), items.sum(item => item.size.chilled))
    and has_given(@fragile, lanes.get(room.space, 3), items.sum(item => item.size.fragile))
    and every item in items { is_subset(bans_of(item), room.bans) }
}

spec fn has_given(meter: Gauge, free: Int, amount: Int) -> Bool {
  meter.covers(meter.capacity - free, amount)
}

spec fn bans_of(item: Item) -> u64 { marks_of(item).rotate_left(32) }
spec fn is_subset(bits: u64, whole: u64) -> Bool { (bits & ~whole) == 0 }

pub proof fn adding_is_safe(scale: Scale, room: Room, items: [Item], parcel: Parcel, new: Item) {
  require scale.accounts_for(room, items), scale.stands_for(parcel, new), room.fits(parcel)
  claim room.after(parcel) is some(next) and scale.accounts_for(next, items + [new])
  claim every item in items { goods.can_share(new, item) }

  adds_up(scale.weight, 0, room, parcel, items.sum(item => item.size.weight), new.size.weight)
  adds_up(scale.bulk, 1, room, parcel, items.sum(item => item.size.bulk), new.size.bulk)
  adds_up(scale.chilled, 2, room, parcel, items.sum(item => item.size.chilled), new.size.chilled)
  adds_up(scale.fragile, 3, room, parcel, items.sum(item => item.size.fragile), new.size.fragile)

  bans = room.bans | bans_of(new)
  prove is_subset(bans_of(new), bans) by { union_has_both(room.bans, bans_of(new), 0) }
  prove every item in items {
    is_subset(bans_of(item), bans) and goods.can_share(new, item)
  } by {
    union_has_both(room.bans, bans_of(new), bans_of(item))
    subset_misses_too(bans_of(item), room.bans, marks_of(new))
    one_and_tests_both_ways(item, new)
  }
}

proof fn adds_up(meter: Gauge, lane: lanes.Lane, room: Room, parcel: Parcel, held: Int, more: Int) {
  require room.fits(parcel), has_given(meter, lanes.get(room.space, lane), held)
  require meter.covers(lanes.get(parcel.sizes, lane), more)
  claim has_given(meter, lanes.get(lanes.subtract(room.space, parcel.sizes), lane), held + more)

  // This is where the direction of the rounding matters.
  given = meter.capacity - lanes.get(room.space, lane)
  gauge.covers_sum(meter, given, held, lanes.get(parcel.sizes, lane), more)
}

proof fn union_has_both(a: u64, b: u64, bits: u64) {
  claim is_subset(b, a | b) by bits
  claim if is_subset(bits, a) { is_subset(bits, a | b) } by bits
}

proof fn subset_misses_too(bits: u64, whole: u64, other: u64) {
  claim if is_subset(bits, whole) and (whole & other) == 0 { (bits & other) == 0 } by bits
}

proof fn one_and_tests_both_ways(held: Item, new: Item) {
  claim ((bans_of(held) & marks_of(new)) == 0) == goods.can_share(new, held)

  clashes = Item { ..new, kinds: held.avoids & new.kinds, avoids: new.avoids & held.kinds }
  prove (bans_of(held) & marks_of(new)) == marks_of(clashes) by bits
}

// The room is what the fit test leaves once it has let these items into one tote.
pub spec fn Scale.has_let_in(self, room: Room, items: [Item]) -> Bool {
  opaque

  claim if result { goods.is_safe(items, @limits()) }

  @accounts_for(room, items) and goods.can_all_share(items)
}

pub proof fn lets_in_another(scale: Scale, room: Room, items: [Item], parcel: Parcel, new: Item) {
  require scale.has_let_in(room, items), scale.measure(new) == parcel
  claim if room.after(parcel) is some(next) { scale.has_let_in(next, items + [new]) }

  if room.fits(parcel) { adding_is_safe(scale, room, items, parcel, new) }
}
