// Shows that parcels can't all fit, by trying every way that could work.
//
// It fills one tote at a time, smallest first, and turns back once the full ones have wasted more
// room than there was to spare. That's quick when there's little to spare, which is just when a
// search fails.

part exhaust_proof

import ../fit { Parcel, Room }
import ./lanes { Count, Lane }
import ./packing { can_fit, can_start, minus, put }

// A set of parcels is one word, so only this many of the largest are tried. If they can't fit, nor
// can all of them.
const max_parcels = 64

// It's often the largest few that can't fit, which is much quicker to show without the rest.
const few_parcels = 12

// This bounds the recursion. It never changes a plan.
const max_totes = 64

// A step takes about as long as this many fit tests.
const step_cost = 16

// The parcels come largest first, and `counts` has their sizes in the tightest lane.
// `fit_later` has, for each room, the parcels that fit any room after it.
type Puzzle {
  lane: Lane,
  rooms: List<Room>,
  parcels: List<Parcel>,
  sizes: [[u64; 8]; max_parcels / 8] = [[0; 8]; max_parcels / 8],
  marks: [[u64; 8]; max_parcels / 8] = [[0; 8]; max_parcels / 8],
  counts: [Count; max_parcels] = [0; max_parcels],
  fit_later: [u64; max_totes] = [0; max_totes],
} where parcels.size <= max_parcels
  claim every at, parcel in @parcels {
    @sizes[at / 8][at % 8] == parcel.sizes
      and @marks[at / 8][at % 8] == parcel.marks
      and @counts[at] == lanes.get(parcel.sizes, @lane)
  }

// `budget` limits the work, and the answer is false if it runs out.
pub fn rules_out(take rooms: List<Room>, take parcels: List<Parcel>, edit budget: Int) -> Bool {
  claim if result { not can_fit(old rooms, old parcels) }

  loop {
    invariant if can_fit(old rooms, old parcels) { can_fit(rooms, parcels) }
    decreases budget

    before = rooms.size + parcels.size
    budget -= 1 + rooms.size * parcels.size
    if budget <= 0 { return false }
    if not place_forced(edit rooms, edit parcels) { return true }
    fill_uncontested(edit rooms, edit parcels)
    if rooms.size + parcels.size == before { break }
  }

  if parcels.is_empty() or rooms.size > max_totes { return false }
  puzzle = Puzzle(rooms, parcels)

  // Those with no size in the lane would multiply the ways to try, and waste none of its room.
  in_lane = puzzle.counts.count(count => count > 0)
  [few_parcels, max(in_lane, 1)].any(count => not puzzle.can_fit_largest(count, edit budget))
}

// Places each parcel that has only one choice, where rooms that are alike count as one. Returns
// false if a parcel has none.
fn place_forced(edit rooms: [Room], edit parcels: List<Parcel>) -> Bool {
  claim if can_fit(old rooms, old parcels) { result and can_fit(rooms, parcels) }

  for index in reverse 0..parcels.size {
    invariant if can_fit(old rooms, old parcels) { can_fit(rooms, parcels) }

    parcel = parcels[index]
    proof packing.each_has_a_room(rooms, parcels)
    at = rooms.find_where(room => room.fits(parcel)) else return false
    if rooms[at + 1..].any(room => room.fits(parcel) and room != rooms[at]) { continue }
    proof packing.one_choice(rooms, parcels, parcel, at)
    proof packing.fewer_fit(
      put(rooms, at, parcel),
      parcels.swap_removed(index),
      minus(parcels, parcel),
    )
    rooms[at] = rooms[at].after(parcel) else panic("it has just been found to fit")
    _ = parcels.swap_remove(index)
  }

  true
}

// Removes each room that can take all the parcels that fit it at once, along with those parcels.
fn fill_uncontested(edit rooms: List<Room>, edit parcels: List<Parcel>) {
  claim if can_fit(old rooms, old parcels) { can_fit(rooms, parcels) }

  for at in reverse 0..rooms.size {
    // Setting aside a room with all that it could take never spoils a fit.
    invariant if can_fit(old rooms, old parcels) { can_fit(rooms, parcels) }

    if takes_all(rooms[at], parcels) {
      spec all_rooms = rooms
      spec all_parcels = parcels
      room = rooms.swap_remove(at)
      parcels.retain(parcel => not room.fits(parcel))
      proof packing.fewer_fit(all_rooms, parcels, all_parcels)
      proof packing.other_rooms_do(all_rooms, rooms, parcels)
    }
  }
}

fn takes_all(room: Room, parcels: [Parcel]) -> Bool {
  var left = room
  for parcel in parcels {
    if room.fits(parcel) { left = left.after(parcel) else return false }
  }

  true
}

fn Puzzle.new(take rooms: List<Room>, take parcels: List<Parcel>) -> Puzzle {
  claim result.knows_what_fits_later()
  claim if can_fit(old rooms, old parcels) { can_fit(result.rooms, result.parcels) }

  lane = tightest_lane(rooms, parcels)
  rooms.sort_by(room => lanes.get(room.space, lane))
  parcels.sort_by(parcel => -lanes.get(parcel.sizes, lane))
  parcels.truncate(max_parcels)
  proof packing.fewer_fit(old rooms, parcels, old parcels)
  proof packing.other_rooms_do(old rooms, rooms, parcels)
  var puzzle = Puzzle { lane, rooms, parcels }
  for at, parcel in puzzle.parcels {
    puzzle.sizes[at / 8][at % 8] = parcel.sizes
    puzzle.marks[at / 8][at % 8] = parcel.marks
    puzzle.counts[at] = lanes.get(parcel.sizes, lane)
  }

  for at in reverse 1..puzzle.rooms.size {
    invariant every done in at - 1..puzzle.rooms.size { puzzle.knows_what_fits_after(done) }

    puzzle.fit_later[at - 1] = puzzle.fit_later[at] | puzzle.fitting(puzzle.rooms[at])
  }

  puzzle
}

fn tightest_lane(rooms: [Room], parcels: [Parcel]) -> Lane {
  var tightest: Lane = 0, most = 0.0
  for lane in 0..4 {
    needed = parcels.sum(parcel => lanes.get(parcel.sizes, lane))
    share = F64(needed) / F64(1 + rooms.sum(room => lanes.get(room.space, lane)))
    if share > most { (tightest, most) = (lane, share) }
  }

  tightest
}

// Returns the set of parcels that fit the room. The bits past the last parcel mean nothing.
inline fn Puzzle.fitting(self, room: Room) -> u64 {
  claim every at, parcel in @parcels { (((result >> at) & 1) == 1) == room.fits(parcel) }

  var found: u64 = 0
  for row in 0..@parcels.size.ceil_div(8) {
    invariant every at in 0..max_parcels {
      (((found >> at) & 1) == 1)
        == (at < 8 * row
          and lanes.fits(room.space, room.bans, @sizes[at / 8][at % 8], @marks[at / 8][at % 8]))
    }

    var bits: u8 = 0
    for k in 0..8 {
      is_fit = lanes.fits(room.space, room.bans, @sizes[row][k], @marks[row][k])
      bits |= if is_fit { u8(1) << k } else { 0 }
    }

    found |= u64(bits) << (8 * row)
  }

  found
}

inline fn Puzzle.total(self, parcels: u64) -> Int {
  claim if @has_only_parcels(parcels) { result == packing.needed(picked(@parcels, parcels), @lane) }

  var total = 0
  for k in 0..max_parcels {
    invariant if @has_only_parcels(parcels) {
      total == packing.needed(picked(@parcels[..min(k, @parcels.size)], parcels), @lane)
    }

    total += if ((parcels >> k) & 1) == 1 { @counts[k] } else { 0 }
  }

  total
}

fn Puzzle.can_fit_largest(self, count: Size, edit budget: Int) -> Bool {
  proved require @knows_what_fits_later()
  claim if can_fit(@rooms, @parcels) { result }

  largest = u64.max_value() >> (max_parcels - min(count, @parcels.size))
  spare = @rooms.sum(room => lanes.get(room.space, @lane)) - @total(largest)
  proof picks_are_among(@parcels, largest)
  proof packing.fewer_fit(@rooms, picked(@parcels, largest), @parcels)
  proof packing.totals_fit(@rooms, picked(@parcels, largest), @lane)
  spare >= 0 and @can_fill(0, @rooms[0], largest, largest, spare, edit budget)
}

// Whether the `unplaced` parcels can go in the tote at `at`, which has `room` left, and those after
// it, or else the budget has run out. That tote only tries those that are `offered`, and the totes
// may waste up to `spare` between them.
// allow(deep-input): each call uses up a parcel or a tote, and there are at most 64 of each.
simd fn Puzzle.can_fill(
  self,
  at: Size,
  room: Room,
  unplaced: u64,
  offered: u64,
  spare: Int,
  edit budget: Int,
) -> Bool {
  proved require @knows_what_fits_later() and @is_state(at, room, unplaced, offered, spare)
  claim if @can_finish(at, room, unplaced) { result }
  claim terminates
  claim budget <= old budget
  decreases budget

  budget -= step_cost
  if unplaced == 0 or budget <= 0 { return true }
  fitting = @fitting(room) & unplaced
  var choices = offered & fitting
  proof barred_go_later(self, at, room, unplaced, choices, spare)
  if (unplaced & ~choices & ~@fit_later[at]) != 0 { return false }

  // It's never better to leave out a parcel that fits, so only a full tote leads to the next.
  free = lanes.get(room.space, @lane)
  if fitting == 0 {
    proof moves_on(self, at, room, unplaced, spare)
    return free <= spare
      and @can_fill(at + 1, @rooms[at + 1], unplaced, unplaced, spare - free, edit budget)
  }

  // If this tote is no different from all those after it, it may as well take the largest parcel.
  is_like_the_rest = room == @rooms[at] and @rooms[at + 1..].all(later => later == room)
  var least_waste = free - @total(choices)
  while choices != 0 and least_waste <= spare {
    invariant @is_state(at, room, unplaced, choices, spare) and (choices & ~fitting) == 0
    invariant least_waste == free - packing.needed(picked(@parcels, choices), @lane)
    decreases choices

    index = choices.trailing_zeros()
    chosen = u64(1) << index
    proof tries_one(self, at, room, unplaced, choices, spare, index)
    choices &= choices - 1
    rest = room.after(@parcels[index]) else panic("it has just been found to fit")
    if @can_fill(at, rest, unplaced & ~chosen, choices, spare, edit budget) { return true }
    proof barred_go_later(self, at, room, unplaced, choices, spare)
    if is_like_the_rest or (chosen & @fit_later[at]) == 0 { return false }
    least_waste += @counts[index]
  }

  proof barred_go_later(self, at, room, unplaced, choices, spare)
  proof needs_a_choice(self, at, room, unplaced, choices, spare, fitting.trailing_zeros())
  false
}
