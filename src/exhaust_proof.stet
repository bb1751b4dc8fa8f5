// Why the search in exhaust.stet misses no way to fit.
//
// A parcel is barred from a tote once it's known that nothing works with it there. The search only
// leaves out parcels that are barred, and those have to fit in the totes that come later.

part of exhaust

spec fn has(set: u64, index: Int) -> Bool { 0 <= index < max_parcels and ((set >> index) & 1) == 1 }

// The parcels that are in the set.
spec fn picked(parcels: [Parcel], set: u64) -> [Parcel] {
  claim every parcel in result {
    any index, each in parcels { has(set, index) and each == parcel }
  }

  claim every index, parcel in parcels {
    if has(set, index) { result.has(parcel) }
  }

  last = parcels.last() else return []
  picked(parcels[..parcels.size - 1], set) + if has(set, parcels.size - 1) { [last] } else { [] }
}

spec fn Puzzle.has_only_parcels(self, set: u64) -> Bool {
  every index in @parcels.size..max_parcels { not has(set, index) }
}

spec fn Puzzle.knows_what_fits_later(self) -> Bool {
  every at in 0..@rooms.size { @knows_what_fits_after(at) }
}

spec fn Puzzle.knows_what_fits_after(self, at: Int) -> Bool {
  at < 0 or at >= max_totes or every later in at + 1..@rooms.size {
    every index, parcel in @parcels {
      if @rooms[later].fits(parcel) { has(@fit_later[at], index) }
    }
  }
}

// The room that's left in the tote at `at`, and the totes after it.
spec fn Puzzle.rooms_from(self, at: Size, room: Room) -> [Room] {
  [room] + @rooms[min(at + 1, @rooms.size)..]
}

spec fn Puzzle.can_finish(self, at: Size, room: Room, unplaced: u64) -> Bool {
  can_fit(@rooms_from(at, room), picked(@parcels, unplaced))
}

// What's true at each step: `spare` is exact, and whatever isn't offered is barred.
spec fn Puzzle.is_state(
  self,
  at: Size,
  room: Room,
  unplaced: u64,
  offered: u64,
  spare: Int,
) -> Bool {
  (rooms, parcels) = (@rooms_from(at, room), picked(@parcels, unplaced))
  at < @rooms.size
    and @has_only_parcels(unplaced)
    and (every index in 0..max_parcels {
      if has(offered, index) { has(unplaced, index) }
    })
    and spare == packing.free_in(rooms, @lane) - packing.needed(parcels, @lane)
    and every index, parcel in @parcels {
      if has(unplaced, index) and not has(offered, index) {
        not can_start(rooms, parcels, parcel, 0)
      }
    }
}

proof fn picks_are_among(parcels: [Parcel], set: u64) {
  claim packing.are_among(picked(parcels, set), parcels)
}

// The set `whole` is made of `some_of` and `rest`.
proof fn picks_split(parcels: [Parcel], whole: u64, some_of: u64, rest: u64, lane: Lane) {
  require every index in 0..max_parcels {
    Int(has(whole, index)) == Int(has(some_of, index)) + Int(has(rest, index))
  }

  claim every parcel: Parcel {
    picked(parcels, whole).count_of(parcel)
      == picked(parcels, some_of).count_of(parcel) + picked(parcels, rest).count_of(parcel)
  }

  claim packing.needed(picked(parcels, whole), lane)
    == packing.needed(picked(parcels, some_of), lane) + packing.needed(picked(parcels, rest), lane)

  if parcels.size > 0 {
    picks_split(parcels[..parcels.size - 1], whole, some_of, rest, lane)
  }
}

proof fn picks_one(parcels: [Parcel], set: u64, index: Int) {
  require index >= 0,
    every other in 0..max_parcels { has(set, other) == (other == index) },
    index < max_parcels
  claim picked(parcels, set) == if index < parcels.size { [parcels[index]] } else { [] }

  if parcels.size > 0 { picks_one(parcels[..parcels.size - 1], set, index) }
}

proof fn barred_go_later(
  puzzle: Puzzle,
  at: Size,
  room: Room,
  unplaced: u64,
  choices: u64,
  spare: Int,
) {
  require puzzle.knows_what_fits_later(), puzzle.is_state(at, room, unplaced, choices, spare)
  claim if puzzle.can_finish(at, room, unplaced) {
    can_fit(puzzle.rooms[at + 1..], picked(puzzle.parcels, unplaced & ~choices))
      and lanes.get(room.space, puzzle.lane)
          - packing.needed(picked(puzzle.parcels, choices), puzzle.lane)
        <= spare
      and (at >= max_totes or (unplaced & ~choices & ~puzzle.fit_later[at]) == 0)
  }

  if not puzzle.can_finish(at, room, unplaced) { return }
  (later, barred) = (puzzle.rooms[at + 1..], picked(puzzle.parcels, unplaced & ~choices))
  picks_split(puzzle.parcels, unplaced, choices, unplaced & ~choices, puzzle.lane)
  packing.barred_fit_later(room, later, picked(puzzle.parcels, unplaced), barred)
  packing.totals_fit(later, barred, puzzle.lane)
  packing.each_has_a_room(later, barred)
  if at < max_totes {
    stuck = unplaced & ~choices & ~puzzle.fit_later[at]
    prove every index in 0..max_parcels { not has(stuck, index) }
  }
}

proof fn moves_on(puzzle: Puzzle, at: Size, room: Room, unplaced: u64, spare: Int) {
  require puzzle.is_state(at, room, unplaced, 0, spare)
  claim packing.needed(picked(puzzle.parcels, 0), puzzle.lane) == 0
  claim if at + 1 < puzzle.rooms.size {
    next = puzzle.rooms[at + 1]
    puzzle.rooms_from(at + 1, next) == puzzle.rooms[at + 1..]
      and puzzle.is_state(
        at + 1,
        next,
        unplaced,
        unplaced,
        spare - lanes.get(room.space, puzzle.lane),
      )
  }
}

// What follows from putting the first of the choices in the tote.
proof fn tries_one(
  puzzle: Puzzle,
  at: Size,
  room: Room,
  unplaced: u64,
  choices: u64,
  spare: Int,
  index: Int,
) {
  require puzzle.is_state(at, room, unplaced, choices, spare)
  require choices != 0,
    index == choices.trailing_zeros(),
    index < puzzle.parcels.size,
    room.fits(puzzle.parcels[index])

  spec parcel = puzzle.parcels[index]
  spec next = packing.plus(room, parcel)
  spec left = unplaced & ~(u64(1) << index)
  spec others = choices & (choices - 1)
  claim puzzle.is_state(at, next, left, others, spare)
  claim packing.needed(picked(puzzle.parcels, choices), puzzle.lane)
    == packing.needed(picked(puzzle.parcels, others), puzzle.lane) + puzzle.counts[index]
  claim puzzle.can_finish(at, next, left) or puzzle.is_state(at, room, unplaced, others, spare)
  claim if puzzle.rooms[at + 1..].all(later => later == room)
      and puzzle.can_finish(at, room, unplaced) {
    puzzle.can_finish(at, next, left)
  }

  (rooms, parcels) = (puzzle.rooms_from(at, room), picked(puzzle.parcels, unplaced))
  chosen = u64(1) << index
  prove every k in 0..max_parcels { has(chosen, k) == (k == index) }
  prove has(choices, index)
  prove every k in 0..max_parcels { has(others, k) == (has(choices, k) and k != index) }
  prove every k in 0..max_parcels { has(left, k) == (has(unplaced, k) and k != index) }
  picks_one(puzzle.parcels, chosen, index)
  picks_split(puzzle.parcels, unplaced, chosen, left, puzzle.lane)
  picks_split(puzzle.parcels, choices, chosen, others, puzzle.lane)
  prove puzzle.rooms_from(at, next) == put(rooms, 0, parcel)
  packing.fewer_fit(put(rooms, 0, parcel), picked(puzzle.parcels, left), minus(parcels, parcel))
  prove every k, other in puzzle.parcels {
    if has(left, k) and not has(others, k) {
      not can_start(put(rooms, 0, parcel), picked(puzzle.parcels, left), other, 0)
    }
  } by {
    packing.stays_barred(rooms, parcels, parcel, 0, other, 0)
    packing.fewer_fit(
      put(put(rooms, 0, parcel), 0, other),
      minus(minus(parcels, parcel), other),
      minus(picked(puzzle.parcels, left), other),
    )
  }

  if puzzle.rooms[at + 1..].all(later => later == room) {
    packing.one_choice(rooms, parcels, parcel, 0)
  }
}

// If the later totes could take everything, then this one could take any parcel that fits it.
proof fn needs_a_choice(
  puzzle: Puzzle,
  at: Size,
  room: Room,
  unplaced: u64,
  choices: u64,
  spare: Int,
  index: Int,
) {
  require puzzle.is_state(at, room, unplaced, choices, spare)
  require has(unplaced, index), room.fits(puzzle.parcels[index])
  claim if choices == 0 {
    not can_fit(puzzle.rooms[at + 1..], picked(puzzle.parcels, unplaced))
  }

  (parcel, parcels, later) =
    (puzzle.parcels[index], picked(puzzle.parcels, unplaced), puzzle.rooms[at + 1..])
  packing.fewer_fit(later, minus(parcels, parcel), parcels)
  packing.other_rooms_do(later, put(puzzle.rooms_from(at, room), 0, parcel), minus(parcels, parcel))
}
