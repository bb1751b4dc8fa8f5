// What it means for parcels to fit, for the claims of the checks that rule that out. None of this
// is compiled.

import ../fit { Parcel, Room }
import ./lanes { Lane }

// Whether there's any way at all to get every parcel past the fit test, into one of the rooms.
pub spec fn can_fit(rooms: [Room], parcels: [Parcel]) -> Bool {
  decreases parcels.size

  last = parcels.last() else return true
  any at in 0..rooms.size {
    rooms[at].fits(last) and can_fit(put(rooms, at, last), parcels[..parcels.size - 1])
  }
}

// The rooms, once the one at `at` has taken the parcel.
pub spec fn put(rooms: [Room], at: Int, parcel: Parcel) -> [Room] {
  require 0 <= at < rooms.size

  rooms.with_item_at(at, plus(rooms[at], parcel))
}

pub spec fn plus(room: Room, parcel: Parcel) -> Room {
  opaque

  claim if room.after(parcel) is some(next) { result == next }

  room.after(parcel) else room
}

// Whether they can all fit with `parcel`, which is one of them, in the room at `at`.
pub spec fn can_start(rooms: [Room], parcels: [Parcel], parcel: Parcel, at: Int) -> Bool {
  0 <= at < rooms.size
    and rooms[at].fits(parcel)
    and can_fit(put(rooms, at, parcel), minus(parcels, parcel))
}

// Takes out one parcel that's like this one.
pub spec fn minus(parcels: [Parcel], parcel: Parcel) -> [Parcel] {
  claim result.size == parcels.size - Int(parcels.has(parcel))
  claim every other: Parcel {
    result.count_of(other) == parcels.count_of(other) - Int(other == parcel and parcels.has(parcel))
  }

  last = parcels.last() else return []
  rest = parcels[..parcels.size - 1]
  if last == parcel { rest } else { minus(rest, parcel) + [last] }
}

// There are at least as many of each parcel in `many`.
pub spec fn are_among(few: [Parcel], many: [Parcel]) -> Bool {
  every parcel: Parcel { few.count_of(parcel) <= many.count_of(parcel) }
}

// Two parcels can go into a room in either order, and leave it the same.
pub proof fn order_is_free(room: Room, a: Parcel, b: Parcel) {
  require room.fits(a), plus(room, a).fits(b)
  claim room.fits(b) and plus(room, b).fits(a) and plus(plus(room, a), b) == plus(plus(room, b), a)

  clashes_are_mutual(a.marks, b.marks)
  bans_add_up(room.bans, a.marks.rotate_left(32), b.marks)
  bans_add_up(room.bans, b.marks.rotate_left(32), a.marks)
  prove room.fits(b)
  prove plus(room, b).fits(a)
  prove plus(plus(room, a), b).bans == plus(plus(room, b), a).bans
}

pub proof fn clashes_are_mutual(a: u64, b: u64) {
  claim ((a.rotate_left(32) & b) == 0) == ((b.rotate_left(32) & a) == 0)

  clashes = a.rotate_left(32) & b
  prove clashes.rotate_left(32) == (b.rotate_left(32) & a) by bits
}

pub proof fn bans_add_up(bans: u64, more: u64, marks: u64) {
  claim (((bans | more) & marks) == 0) == ((bans & marks) == 0 and (more & marks) == 0) by bits
}

// Any parcel can go first.
pub proof fn any_can_start(rooms: [Room], parcels: [Parcel], parcel: Parcel) {
  require can_fit(rooms, parcels), parcels.has(parcel)
  claim any at in 0..rooms.size { can_start(rooms, parcels, parcel, at) }
  decreases parcels.size

  last = parcels[parcels.size - 1]
  rest = parcels[..parcels.size - 1]
  prove every first in 0..rooms.size {
    if rooms[first].fits(last) and can_fit(put(rooms, first, last), rest) {
      any at in 0..rooms.size { can_start(rooms, parcels, parcel, at) }
    }
  } by {
    if last == parcel {
      prove can_start(rooms, parcels, parcel, first)
    } else {
      any_can_start(put(rooms, first, last), rest, parcel)
      prove every at in 0..rooms.size {
        if can_start(put(rooms, first, last), rest, parcel, at) {
          can_start(rooms, parcels, parcel, at)
        }
      } by {
        puts_commute(rooms, first, last, at, parcel)
        last_goes_in(put(rooms, at, parcel), minus(rest, parcel), last, first)
      }
    }
  }
}

pub proof fn puts_commute(rooms: [Room], a_at: Int, a: Parcel, b_at: Int, b: Parcel) {
  require 0 <= a_at < rooms.size, 0 <= b_at < rooms.size
  require rooms[a_at].fits(a), put(rooms, a_at, a)[b_at].fits(b)
  claim rooms[b_at].fits(b) and put(rooms, b_at, b)[a_at].fits(a)
  claim put(put(rooms, a_at, a), b_at, b) == put(put(rooms, b_at, b), a_at, a)

  if a_at == b_at { order_is_free(rooms[a_at], a, b) }
}

proof fn last_goes_in(rooms: [Room], rest: [Parcel], last: Parcel, at: Int) {
  require 0 <= at < rooms.size, rooms[at].fits(last), can_fit(put(rooms, at, last), rest)
  claim can_fit(rooms, rest + [last])
}

// If some parcels fit, so do fewer of them, in any order.
pub proof fn fewer_fit(rooms: [Room], few: [Parcel], many: [Parcel]) {
  require are_among(few, many)
  claim if can_fit(rooms, many) { can_fit(rooms, few) }
  decreases few.size

  last = few.last() else return
  if not can_fit(rooms, many) { return }
  rest = few[..few.size - 1]
  any_can_start(rooms, many, last)
  prove every at in 0..rooms.size {
    if can_start(rooms, many, last, at) { can_fit(rooms, few) }
  } by {
    fewer_fit(put(rooms, at, last), rest, minus(many, last))
  }
}

pub proof fn a_start_is_enough(rooms: [Room], parcels: [Parcel], parcel: Parcel, at: Int) {
  require can_start(rooms, parcels, parcel, at)
  claim can_fit(rooms, parcels)

  fewer_fit(rooms, parcels, minus(parcels, parcel) + [parcel])
}

// The rooms can come in any order, and those that no parcel fits can go.
pub proof fn other_rooms_do(rooms: [Room], others: [Room], parcels: [Parcel]) {
  require every room: Room {
    rooms.count_of(room) <= others.count_of(room)
      or every parcel in parcels { not room.fits(parcel) }
  }

  claim if can_fit(rooms, parcels) { can_fit(others, parcels) }
  decreases parcels.size

  last = parcels.last() else return
  rest = parcels[..parcels.size - 1]
  prove every at in 0..rooms.size {
    if rooms[at].fits(last) and can_fit(put(rooms, at, last), rest) { can_fit(others, parcels) }
  } by {
    if others.find(rooms[at]) is some(same) {
      other_rooms_do(put(rooms, at, last), put(others, same, last), rest)
    }
  }
}

pub spec fn needed(parcels: [Parcel], lane: Lane) -> Int {
  parcels.sum(parcel => lanes.get(parcel.sizes, lane))
}

pub spec fn free_in(rooms: [Room], lane: Lane) -> Int {
  rooms.sum(room => lanes.get(room.space, lane))
}

pub proof fn totals_fit(rooms: [Room], parcels: [Parcel], lane: Lane) {
  claim if can_fit(rooms, parcels) { needed(parcels, lane) <= free_in(rooms, lane) }
  decreases parcels.size

  last = parcels.last() else return
  rest = parcels[..parcels.size - 1]
  prove every at in 0..rooms.size {
    if rooms[at].fits(last) and can_fit(put(rooms, at, last), rest) {
      needed(parcels, lane) <= free_in(rooms, lane)
    }
  } by {
    totals_fit(put(rooms, at, last), rest, lane)
  }
}

// Parcels that can't go in the first room have to fit the later ones.
pub proof fn barred_fit_later(room: Room, later: [Room], parcels: [Parcel], barred: [Parcel]) {
  require can_fit([room] + later, parcels), are_among(barred, parcels)
  require every parcel in barred { not can_start([room] + later, parcels, parcel, 0) }
  claim can_fit(later, barred)
  decreases barred.size

  last = barred.last() else return
  (rooms, rest) = ([room] + later, barred[..barred.size - 1])
  any_can_start(rooms, parcels, last)
  prove every at in 1..rooms.size {
    if can_start(rooms, parcels, last, at) { can_fit(later, barred) }
  } by {
    prove every parcel in rest {
      not can_start(put(rooms, at, last), minus(parcels, last), parcel, 0)
    } by {
      stays_barred(rooms, parcels, last, at, parcel, 0)
    }

    barred_fit_later(room, put(later, at - 1, last), minus(parcels, last), rest)
  }
}

// A parcel that can't go in a room still can't, once another has been placed.
pub proof fn stays_barred(
  rooms: [Room],
  parcels: [Parcel],
  placed: Parcel,
  placed_at: Int,
  parcel: Parcel,
  at: Int,
) {
  require 0 <= placed_at < rooms.size, rooms[placed_at].fits(placed)
  require not can_start(rooms, parcels, parcel, at)
  claim not can_start(put(rooms, placed_at, placed), minus(parcels, placed), parcel, at)

  if not can_start(put(rooms, placed_at, placed), minus(parcels, placed), parcel, at) { return }
  puts_commute(rooms, placed_at, placed, at, parcel)
  both = put(put(rooms, at, parcel), placed_at, placed)
  fewer_fit(both, minus(minus(parcels, parcel), placed), minus(minus(parcels, placed), parcel))
  a_start_is_enough(put(rooms, at, parcel), minus(parcels, parcel), placed, placed_at)
}

// If all the rooms that a parcel fits are alike, it may as well go in any one of them.
pub proof fn one_choice(rooms: [Room], parcels: [Parcel], parcel: Parcel, at: Int) {
  require 0 <= at < rooms.size, parcels.has(parcel)
  require every room in rooms { room == rooms[at] or not room.fits(parcel) }
  claim if can_fit(rooms, parcels) { can_start(rooms, parcels, parcel, at) }

  if not can_fit(rooms, parcels) { return }
  any_can_start(rooms, parcels, parcel)
  prove every other in 0..rooms.size {
    if can_start(rooms, parcels, parcel, other) { can_start(rooms, parcels, parcel, at) }
  } by {
    other_rooms_do(put(rooms, other, parcel), put(rooms, at, parcel), minus(parcels, parcel))
  }
}

pub proof fn each_has_a_room(rooms: [Room], parcels: [Parcel]) {
  claim if can_fit(rooms, parcels) {
    every parcel in parcels {
      any room in rooms { room.fits(parcel) }
    }
  }

  if not can_fit(rooms, parcels) { return }
  prove every parcel in parcels {
    any room in rooms { room.fits(parcel) }
  } by {
    any_can_start(rooms, parcels, parcel)
  }
}
