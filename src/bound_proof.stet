// Why bound.stet never rules out parcels that can fit.
//
// Any way to fit them uses some classes in each tote, and those are within one of the mixes.
// Picking those mixes leaves no group short, and `can_choose` doesn't miss such a choice.

part of bound

spec fn has(set: Classes, at: Int) -> Bool { 0 <= at < max_classes and ((set >> at) & 1) == 1 }

spec fn is_allowed(classes: [Class], at: Int, bans: u64) -> Bool {
  0 <= at < classes.size and (classes[at].marks & bans) == 0
}

// No two classes have the same marks, and none is larger than its parcels.
spec fn are_classes_of(classes: [Class], parcels: [Parcel]) -> Bool {
  classes.size <= max_classes and every at, class in classes {
    (every earlier in 0..at { classes[earlier].marks != class.marks })
      and every lane in 0..4 { class.sizes[lane] <= size_marked(parcels, class.marks, lane) }
  }
}

spec fn size_marked(parcels: [Parcel], marks: u64, lane: Lane) -> Int {
  claim result >= 0

  last = parcels.last() else return 0
  size_marked(parcels[..parcels.size - 1], marks, lane)
    + if last.marks == marks { lanes.get(last.sizes, lane) } else { 0 }
}

// The total size of a group's classes.
spec fn demand(classes: [Class], members: Classes, lane: Lane) -> Int {
  last = classes.last() else return 0
  at = classes.size - 1
  demand(classes[..at], members, lane) + if has(members, at) { last.sizes[lane] } else { 0 }
}

// The same total, from the parcels themselves.
spec fn wanted(classes: [Class], members: Classes, parcels: [Parcel], lane: Lane) -> Int {
  last = classes.last() else return 0
  at = classes.size - 1
  wanted(classes[..at], members, parcels, lane)
    + if has(members, at) { size_marked(parcels, last.marks, lane) } else { 0 }
}

// Mixes

spec fn can_mix(classes: [Class], set: Classes) -> Bool {
  every a in 0..max_classes {
    if has(set, a) {
      a < classes.size and every b in 0..max_classes {
        if has(set, b) and a != b { is_allowed(classes, b, classes[a].marks.rotate_left(32)) }
      }
    }
  }
}

spec fn is_within(set: Classes, mix: Classes) -> Bool { (set & ~mix) == 0 }

spec fn cover_all(mixes: [Classes], classes: [Class]) -> Bool {
  every set: Classes {
    if can_mix(classes, set) {
      any mix in mixes { is_within(set, mix) }
    }
  }
}

proof fn within_by_bits(set: Classes, mix: Classes) {
  claim is_within(set, mix) == every at in 0..max_classes {
    if has(set, at) { has(mix, at) }
  }
}

// Whatever can share either leaves out the class at `at`, or has only its friends.
proof fn halves_cover(
  classes: [Class],
  before: [Classes],
  after: [Classes],
  at: Int,
  split: Classes,
  friends: Classes,
) {
  require cover_all(before, classes), 0 <= at < classes.size, at < max_classes
  require every other in 0..max_classes {
    has(friends, other)
      == (other == at or is_allowed(classes, other, classes[at].marks.rotate_left(32)))
  }

  require every mix in before { mix == split or after.has(mix) }
  require any mix in after { is_within(split & friends, mix) }
  require any mix in after { is_within(split & ~(u32(1) << at), mix) }
  claim cover_all(after, classes)

  prove every set: Classes {
    if can_mix(classes, set) and is_within(set, split) {
      any mix in after { is_within(set, mix) }
    }
  } by {
    within_by_bits(set, friends)
    half = if has(set, at) { split & friends } else { split & ~(u32(1) << at) }
    prove is_within(set, half)
    prove every mix in after {
      if is_within(half, mix) { is_within(set, mix) }
    }
  }
}

// From a way to fit, to a choice of mixes

// The classes in each room, in one of the ways that the parcels fit.
spec fn classes_used(classes: [Class], rooms: [Room], parcels: [Parcel]) -> [Classes] {
  claim result.size == rooms.size
  decreases parcels.size

  at = last_home(rooms, parcels) else return rooms.map(_ => u32(0))
  last = parcels[parcels.size - 1]
  used = classes_used(classes, put(rooms, at, last), parcels[..parcels.size - 1])
  used.with_item_at(at, used[at] | class_of(classes, last))
}

spec fn last_home(rooms: [Room], parcels: [Parcel]) -> Int? {
  opaque

  claim if result is some(at) {
    parcels.size > 0
      and 0 <= at < rooms.size
      and rooms[at].fits(parcels[parcels.size - 1])
      and can_fit(put(rooms, at, parcels[parcels.size - 1]), parcels[..parcels.size - 1])
  } else {
    parcels.size == 0 or not can_fit(rooms, parcels)
  }

  last = try parcels.last()
  rest = parcels[..parcels.size - 1]
  places = range_list(0, rooms.size)
  found = places.find_where(
    at => 0 <= at < rooms.size and rooms[at].fits(last) and can_fit(put(rooms, at, last), rest)
  )
  prove every at in 0..rooms.size { places[at] == at }
  found
}

// The parcel's class as a set, which is empty if it has none.
spec fn class_of(classes: [Class], parcel: Parcel) -> Classes {
  opaque

  claim every at in 0..max_classes {
    has(result, at) == (classes.find_where(class => class.marks == parcel.marks) == at)
  }

  at = classes.find_where(class => class.marks == parcel.marks) else return 0
  if at < max_classes { u32(1) << at } else { 0 }
}

// The free space in the rooms that use any of a group's classes.
spec fn reach(rooms: [Room], used: [Classes], members: Classes, lane: Lane) -> Int {
  claim result >= 0

  last = rooms.last() else return 0
  at = rooms.size - 1
  reach(rooms[..at], used, members, lane)
    + if ((used.get(at) else 0) & members) != 0 { lanes.get(last.space, lane) } else { 0 }
}

proof fn uses_enough_room(classes: [Class], rooms: [Room], parcels: [Parcel]) {
  require classes.size <= max_classes
  require every at, class in classes {
    every earlier in 0..at { classes[earlier].marks != class.marks }
  }

  spec used = classes_used(classes, rooms, parcels)
  claim every at, room in rooms {
    can_mix(classes, used[at]) and every class in 0..max_classes {
      if has(used[at], class) { is_allowed(classes, class, room.bans) }
    }
  }

  claim if can_fit(rooms, parcels) {
    every members: Classes {
      every lane in 0..4 {
        wanted(classes, members, parcels, lane) <= reach(rooms, used, members, lane)
      }
    }
  }

  decreases parcels.size

  if last_home(rooms, parcels) is some(at) {
    (last, rest) = (parcels[parcels.size - 1], parcels[..parcels.size - 1])
    next = put(rooms, at, last)
    before = classes_used(classes, next, rest)
    own = class_of(classes, last)
    uses_enough_room(classes, next, rest)
    joins_mix(classes, rooms[at], last, before[at])
    prove every members: Classes {
      every lane in 0..4 {
        wanted(classes, members, parcels, lane) <= reach(rooms, used, members, lane)
      }
    } by {
      one_more_wanted(classes, members, rest, last, own, lane)
      one_more_reached(rooms, next, used, before, at, members, lane)
      prove ((used[at] & members) != 0) == ((before[at] & members) != 0 or (own & members) != 0)
    }
  } else if parcels.size == 0 {
    prove every members: Classes {
      every lane in 0..4 { wanted(classes, members, parcels, lane) == 0 }
    } by {
      none_wanted(classes, members, parcels)
    }
  }
}

proof fn none_wanted(classes: [Class], members: Classes, parcels: [Parcel]) {
  require parcels.size == 0
  claim every lane in 0..4 { wanted(classes, members, parcels, lane) == 0 }

  if classes.size > 0 { none_wanted(classes[..classes.size - 1], members, parcels) }
}

// The classes that fit a room after the parcel can share with the parcel's own.
proof fn joins_mix(classes: [Class], room: Room, parcel: Parcel, set: Classes) {
  require room.fits(parcel), can_mix(classes, set)
  require every at in 0..max_classes {
    if has(set, at) { is_allowed(classes, at, packing.plus(room, parcel).bans) }
  }

  spec joined = set | class_of(classes, parcel)
  claim can_mix(classes, joined)
  claim every at in 0..max_classes {
    if has(joined, at) { is_allowed(classes, at, room.bans) }
  }

  prove every at, class in classes {
    if has(set, at) {
      (class.marks & room.bans) == 0
        and (class.marks & parcel.marks.rotate_left(32)) == 0
        and (parcel.marks & class.marks.rotate_left(32)) == 0
    }
  } by {
    packing.clashes_are_mutual(parcel.marks, class.marks)
  }
}

proof fn one_more_wanted(
  classes: [Class],
  members: Classes,
  rest: [Parcel],
  last: Parcel,
  own: Classes,
  lane: Lane,
) {
  require classes.size <= max_classes
  require every at, class in classes {
    every earlier in 0..at { classes[earlier].marks != class.marks }
  }

  require every at, class in classes {
    if class.marks == last.marks { has(own, at) }
  }

  spec is_member = any at, class in classes { has(members, at) and class.marks == last.marks }
  claim wanted(classes, members, rest + [last], lane)
    == wanted(classes, members, rest, lane)
      + if is_member { lanes.get(last.sizes, lane) } else { 0 }
  claim if is_member { (own & members) != 0 }

  if classes.size > 0 {
    one_more_wanted(classes[..classes.size - 1], members, rest, last, own, lane)
  }
}

// The two totals only differ in the room at `at`.
proof fn one_more_reached(
  a: [Room],
  b: [Room],
  a_used: [Classes],
  b_used: [Classes],
  at: Int,
  members: Classes,
  lane: Lane,
) {
  require a.size == b.size <= a_used.size == b_used.size, at >= 0
  require every other in 0..a.size {
    other == at or (a[other] == b[other] and a_used[other] == b_used[other])
  }

  claim reach(a, a_used, members, lane) - reach(b, b_used, members, lane)
    == if at >= a.size {
      0
    } else {
      (if (a_used[at] & members) != 0 { lanes.get(a[at].space, lane) } else { 0 })
        - (if (b_used[at] & members) != 0 { lanes.get(b[at].space, lane) } else { 0 })
    }

  if a.size > 0 {
    one_more_reached(a[..a.size - 1], b[..b.size - 1], a_used, b_used, at, members, lane)
  }
}

spec fn mix_for(mixes: [Classes], used: Classes, allowed: Classes) -> Int {
  mixes.find_where(mix => is_within(used, mix) and (mix & allowed) != 0) else 0
}

proof fn has_a_mix(classes: [Class], mixes: [Classes], used: Classes, allowed: Classes) {
  require cover_all(mixes, classes), can_mix(classes, used)
  require every at in 0..max_classes {
    (has(allowed, at) or not has(used, at)) and (at < classes.size or not has(allowed, at))
  }

  require every mix in mixes { not is_within(allowed, mix) }

  spec at = mix_for(mixes, used, allowed)
  claim 0 <= at < mixes.size and is_within(used, mixes[at]) and (mixes[at] & allowed) != 0

  // A tote that uses no class may as well use one that it allows.
  within_by_bits(used, allowed)
  set = if used != 0 { used } else { u32(1) << allowed.trailing_zeros() }
  prove can_mix(classes, set)
  prove every mix in mixes {
    if is_within(set, mix) { is_within(used, mix) and (mix & allowed) != 0 }
  }
}

// Choosing mixes

// A tote that's used by a group's classes neither keeps them out nor picks a mix without them.
proof fn used_room_is_kept(used: Classes, allowed: Classes, mix: Classes, members: Classes) {
  require every at in 0..max_classes {
    if has(used, at) { has(allowed, at) }
  }

  claim if (used & members) != 0 {
    (members & allowed) != 0 and if is_within(used, mix) { (members & (mix & allowed)) != 0 }
  }
}

spec data Pick { tote: Undecided, mix: Int }
spec data Choice { picks: List<Pick> }

// What a group loses when a tote keeps only these classes.
spec fn loss(tote: Undecided, kept: Classes, members: Classes, lane: Lane) -> Int {
  if (members & tote.allowed) != 0 and (members & kept) == 0 {
    lanes.get(tote.room.space, lane)
  } else {
    0
  }
}

spec fn kept_by(pick: Pick, mixes: [Classes]) -> Classes {
  (mixes.get(pick.mix) else 0) & pick.tote.allowed
}

spec fn lost(picks: [Pick], mixes: [Classes], members: Classes, lane: Lane) -> Int {
  claim result >= 0

  picks.sum(pick => loss(pick.tote, kept_by(pick, mixes), members, lane))
}

spec fn are_picks_for(picks: [Pick], totes: [Undecided], mixes: [Classes]) -> Bool {
  (every tote: Undecided {
    picks.count(pick => pick.tote == tote) == totes.count_of(tote)
  }) and every pick in picks { 0 <= pick.mix < mixes.size and kept_by(pick, mixes) != 0 }
}

// Each tote has a mix, and no group is short.
spec fn is_choice(picks: [Pick], totes: [Undecided], mixes: [Classes], groups: [Group]) -> Bool {
  are_picks_for(picks, totes, mixes) and every group in groups {
    every lane in 0..4 { lost(picks, mixes, group.classes, lane) <= group.spare[lane] }
  }
}

spec fn starts_from(picks: [Pick], totes: [Undecided], first_mix: Int) -> Bool {
  every pick in picks {
    if totes.first() == pick.tote { pick.mix >= first_mix }
  }
}

// Whether there's a choice in which the totes that are like the first have mixes from `first_mix`
// on.
spec fn has_choice(totes: [Undecided], mixes: [Classes], first_mix: Int, groups: [Group]) -> Bool {
  any choice: Choice {
    is_choice(choice.picks, totes, mixes, groups) and starts_from(choice.picks, totes, first_mix)
  }
}

spec fn is_shifted(
  before: [Group],
  after: [Group],
  tote: Undecided,
  kept: Classes,
  sign: Int,
) -> Bool {
  after.size == before.size and every at, group in before {
    after[at].classes == group.classes and every lane in 0..4 {
      after[at].spare[lane] == group.spare[lane] + sign * loss(tote, kept, group.classes, lane)
    }
  }
}

// If the first tote can't take the mix at `at`, nor can any that's like it.
proof fn tries_mix(
  totes: [Undecided],
  mixes: [Classes],
  at: Int,
  groups: [Group],
  shifted: [Group],
) {
  require totes.size > 0, 0 <= at < mixes.size
  require is_shifted(groups, shifted, totes[0], mixes[at] & totes[0].allowed, -1)

  spec next_mix = if totes.get(1) == totes[0] { at } else { 0 }

  require (any group in shifted { group.is_short() })
    or not has_choice(totes[1..], mixes, next_mix, shifted)

  claim if has_choice(totes, mixes, at, groups) { has_choice(totes, mixes, at + 1, groups) }

  prove every choice: Choice {
    if is_choice(choice.picks, totes, mixes, groups) and starts_from(choice.picks, totes, at) {
      starts_from(choice.picks, totes, at + 1)
    }
  } by {
    if choice.picks.find_where(pick => pick.tote == totes[0] and pick.mix == at) is some(index) {
      rest = choice.picks.without(index)
      prove is_choice(rest, totes[1..], mixes, shifted)
    }
  }
}
