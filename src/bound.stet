// Shows that parcels can't all fit, from their total sizes and the goods that must stay apart.
//
// Parcels with the same marks form a class. Each tote has to settle on a mix of classes that can
// share, such as all food but the raw meat, and its room is then lost to the others. If every way
// to choose the mixes leaves some group of classes with too little room, no search can succeed.
//
// Wherever this simplifies, it makes the parcels easier to fit, so a `true` is always right.

part bound_proof

import ../fit { Parcel, Room }
import ./lanes { Lane }
import ./packing { can_fit, put }

// Past these, the work would seldom pay. They never change a plan.
const max_classes = 32
const max_mixes = 16
const max_groups = 32
const max_undecided = 64

// A bit for each class.
type Classes = u32

data Class { marks: u64, sizes: [Int; 4] = [0; 4] }

// `spare` is the room in the totes that may still take any of the classes, less their total size.
data Group { classes: Classes, spare: [Int; 4] }

// A tote whose packed items allow more than one mix.
data Undecided { allowed: Classes, room: Room }

// `budget` limits the work, and the answer is false if it runs out.
pub fn rules_out(rooms: [Room], parcels: [Parcel], edit budget: Int) -> Bool {
  claim if result { not can_fit(rooms, parcels) }

  classes = classify(parcels)
  mixes = largest_mixes(classes) else return false
  var groups = groups_to_watch(classes, mixes), undecided = List<Undecided>()

  // If the parcels do fit, then that way of fitting them picks a mix for each undecided tote.
  spec used = classes_used(classes, rooms, parcels)
  spec var picks = List<Pick>()
  proof uses_enough_room(classes, rooms, parcels)
  for at, room in rooms {
    invariant if can_fit(rooms, parcels) {
      are_picks_for(picks, undecided, mixes) and every group in groups {
        every lane in 0..4 {
          lost(picks, mixes, group.classes, lane) + reach(rooms[..at], used, group.classes, lane)
            <= group.spare[lane] + demand(classes, group.classes, lane)
        }
      }
    }

    allowed = classes_allowed(classes, room.bans)
    spec before = groups
    for edit group in groups {
      if (group.classes & allowed) != 0 { add(edit group.spare, room.counts(), 1) }
    }

    prove is_shifted(before, groups, Undecided { allowed, room }, 0, 1)
    spec pick = Pick { tote: Undecided { allowed, room }, mix: mix_for(mixes, used[at], allowed) }
    prove every group in groups {
      every lane in 0..4 {
        reach(rooms[..at + 1], used, group.classes, lane)
            - reach(rooms[..at], used, group.classes, lane)
            + (if is_within(used[at], mixes.get(pick.mix) else 0) {
              loss(pick.tote, kept_by(pick, mixes), group.classes, lane)
            } else {
              0
            })
          <= loss(pick.tote, 0, group.classes, lane)
      }
    } by {
      used_room_is_kept(used[at], allowed, mixes.get(pick.mix) else 0, group.classes)
    }

    if mixes.all(mix => (allowed & ~mix) != 0) {
      spec picks += [pick]
      proof has_a_mix(classes, mixes, used[at], allowed)
      undecided.push(Undecided { allowed, room })
    }
  }

  prove if can_fit(rooms, parcels) { is_choice(picks, undecided, mixes, groups) } by {
    prove every group in groups {
      every lane in 0..4 {
        demand(classes, group.classes, lane) <= wanted(classes, group.classes, parcels, lane)
      }
    }
  }

  if groups.any(group => group.is_short()) { return true }
  if undecided.size > max_undecided { return false }

  // Those with the most to lose go first, and those that are alike come together.
  undecided.sort_by(tote => (-tote.allowed.count_ones(), tote.room.space))

  // The picks are still a choice, in whatever order the totes come.
  prove if can_fit(rooms, parcels) { has_choice(undecided, mixes, 0, groups) }
  not can_choose(undecided, mixes, 0, edit groups, edit budget)
}

// The parcels of any further classes are left out.
fn classify(parcels: [Parcel]) -> List<Class> {
  claim are_classes_of(result, parcels)

  var classes = List<Class>()
  for done, parcel in parcels {
    invariant are_classes_of(classes, parcels[..done])

    if edit classes.first_where(each => each.marks == parcel.marks) is some(class) {
      add(edit class.sizes, parcel.counts(), 1)
    } else if classes.size < max_classes {
      classes.push(Class { marks: parcel.marks, sizes: parcel.counts() })
    }
  }

  classes
}

fn classes_allowed(classes: [Class], bans: u64) -> Classes {
  claim every at in 0..max_classes { has(result, at) == is_allowed(classes, at, bans) }

  var allowed: Classes = 0
  for at, class in classes { allowed |= u32((class.marks & bans) == 0) << at }
  allowed
}

// Any classes that can share a tote are within one of these. Returns none if there are too many.
fn largest_mixes(classes: [Class]) -> List<Classes>? {
  claim if result is some(mixes) { cover_all(mixes, classes) }

  var mixes: List<Classes> = [classes_allowed(classes, 0)]
  for at, class in classes {
    invariant cover_all(mixes, classes)

    own: Classes = 1 << at
    friends = classes_allowed(classes, lanes.bans_for(class.marks)) | own

    // A mix that has both this class and one that it clashes with becomes two.
    for index in reverse 0..mixes.size {
      mix = mixes[index]
      if (mix & own) == 0 or (mix & ~friends) == 0 { continue }
      spec before = mixes
      _ = mixes.swap_remove(index)
      for half in [mix & friends, mix & ~own] {
        if mixes.all(other => (half & ~other) != 0) { mixes.push(half) }
      }

      proof halves_cover(classes, before, mixes, at, mix, friends)
    }

    if mixes.size > max_mixes { return none }
  }

  mixes
}

// The groups that can run short first are those that some set of the mixes all leave out.
fn groups_to_watch(classes: [Class], mixes: [Classes]) -> List<Group> {
  claim every group in result {
    every lane in 0..4 { group.spare[lane] == -demand(classes, group.classes, lane) }
  }

  var groups: List<Group> = [Group(classes, classes_allowed(classes, 0))]
  for mix in mixes {
    for at in 0..groups.size {
      rest = groups[at].classes & ~mix
      if rest != 0 and groups.size < max_groups and groups.all(group => group.classes != rest) {
        groups.push(Group(classes, rest))
      }
    }
  }

  groups
}

fn Group.new(classes: [Class], members: Classes) -> Group {
  claim result.classes == members
  claim every lane in 0..4 { result.spare[lane] == -demand(classes, members, lane) }

  var spare = [0; 4]
  for at, class in classes { add(edit spare, class.sizes, -Int((members >> at) & 1)) }
  Group { classes: members, spare }
}

fn Group.is_short(self) -> Bool {
  claim result == any lane in 0..4 { @spare[lane] < 0 }

  (@spare[0] | @spare[1] | @spare[2] | @spare[3]) < 0
}

// Whether the totes can each take a mix and leave no group short, or else the budget has run out.
// Totes that are alike take their mixes in order, so the first only tries those from `first_mix`
// on.
// allow(deep-input): there are at most `max_undecided` totes.
fn can_choose(
  totes: [Undecided],
  mixes: [Classes],
  first_mix: Size,
  edit groups: [Group],
  edit budget: Int,
) -> Bool {
  claim if not result {
    groups == old groups and not has_choice(totes, mixes, first_mix, old groups)
  }

  claim terminates

  tote = totes.first() else return true
  is_next_alike = totes.get(1) is some(next) and next == tote
  for at in first_mix..mixes.size {
    invariant groups == old groups
    invariant if has_choice(totes, mixes, first_mix, groups) {
      has_choice(totes, mixes, at, groups)
    }

    kept = mixes[at] & tote.allowed
    if kept == 0 { continue }
    budget -= groups.size
    if budget <= 0 { return true }

    if shift_room(edit groups, tote, kept, -1)
        and can_choose(
          totes[1..],
          mixes,
          if is_next_alike { at } else { 0 },
          edit groups,
          edit budget,
        ) {
      return true
    }

    proof tries_mix(totes, mixes, at, old groups, groups)
    _ = shift_room(edit groups, tote, kept, 1)
  }

  false
}

// Takes a tote's room from the groups that it shuts out, or with a `sign` of 1 gives it back.
// Returns whether they all have enough.
fn shift_room(edit groups: [Group], tote: Undecided, kept: Classes, sign: Int) -> Bool {
  claim is_shifted(old groups, groups, tote, kept, sign)
  claim result or any group in groups { group.is_short() }

  var has_enough = true
  for edit group in groups {
    if (group.classes & tote.allowed) != 0 and (group.classes & kept) == 0 {
      add(edit group.spare, tote.room.counts(), sign)
      if group.is_short() { has_enough = false }
    }
  }

  has_enough
}

inline fn add(edit totals: [Int; 4], counts: [Int; 4], sign: Int) {
  claim every lane in 0..4 { totals[lane] == old totals[lane] + sign * counts[lane] }

  for lane in 0..4 { totals[lane] += sign * counts[lane] }
}
