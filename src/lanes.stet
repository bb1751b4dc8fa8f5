// Four counts in one word, which one subtraction compares all at once.
//
//     63 62      48 47 46      32 31 30      16 15 14       0
//     |G|  lane 3  |G |  lane 2  |G |  lane 1  |G |  lane 0  |
//
// Each lane has a guard bit, G, above it. A word of free space has its guards set, and a word of
// sizes has them clear. When sizes are subtracted from free space, a lane that runs short borrows
// its own guard, so the borrow both marks that lane and never reaches the next one.

pub const max_count = 0x7fff
pub const guards: u64 = 0x8000_8000_8000_8000
pub const no_tote: u64 = ~guards

pub type Count = Int where 0 <= it <= max_count
pub type Lane = Int where 0 <= it < 4

// Makes a word of sizes.
pub fn join(a: Count, b: Count, c: Count, d: Count) -> u64 {
  claim is_sizes(result)
  claim get(result, 0) == a and get(result, 1) == b and get(result, 2) == c and get(result, 3) == d

  u64(a) | (u64(b) << 16) | (u64(c) << 32) | (u64(d) << 48)
}

pub fn get(word: u64, lane: Lane) -> Count { Int((word >> (16 * lane)) & max_count) }

pub fn split(word: u64) -> [Int; 4] { [get(word, 0), get(word, 1), get(word, 2), get(word, 3)] }

// Makes a word of sizes that has the smaller count in each lane.
pub fn least(a: u64, b: u64) -> u64 {
  join(
    min(get(a, 0), get(b, 0)),
    min(get(a, 1), get(b, 1)),
    min(get(a, 2), get(b, 2)),
    min(get(a, 3), get(b, 3)),
  )
}

// Makes a word of free space that has room for exactly these sizes.
pub fn space_for(sizes: u64) -> u64 {
  claim is_space(result)
  claim every lane in 0..4 { get(result, lane) == get(sizes, lane) }

  sizes | guards
}

// Returns the marks that can't share a tote with these. An item's kinds are in one half of its
// marks and those that it avoids are in the other, so this swaps the halves.
pub inline fn bans_for(marks: u64) -> u64 { marks.rotate_left(32) }

// The fit test, on bare words. Everything that asks whether something fits comes here, or to
// `is_clear` if it keeps a running total.
pub inline fn fits(space: u64, bans: u64, sizes: u64, marks: u64) -> Bool {
  claim if is_space(space) and is_sizes(sizes) {
    result == (has_room(space, sizes) and (bans & marks) == 0)
  }

  // Nothing fits the word that stands for no tote.
  claim if space == no_tote and is_sizes(sizes) { not result }

  is_clear(space -% sizes, bans & marks)
}

// Whether no lane of what's left has run short, and nothing clashes. The `|` keeps it free of
// branches, as `and` wouldn't.
pub inline fn is_clear(left: u64, clashes: u64) -> Bool {
  claim result == (is_space(left) and clashes == 0)

  (shortfall(left) | clashes) == 0
}

// Returns the guards that have been borrowed.
inline fn shortfall(left: u64) -> u64 { ~left & guards }

// Returns the space that's left once sizes that fit have been taken from it.
pub fn subtract(space: u64, sizes: u64) -> u64 {
  claim if is_space(space) and is_sizes(sizes) and has_room(space, sizes) {
    is_space(result)
      and every lane in 0..4 { get(result, lane) == get(space, lane) - get(sizes, lane) }
  }

  space -% sizes
}

pub spec fn is_space(word: u64) -> Bool { (word & guards) == guards }
pub spec fn is_sizes(word: u64) -> Bool { (word & guards) == 0 }

pub spec fn has_room(space: u64, sizes: u64) -> Bool {
  every lane in 0..4 { get(sizes, lane) <= get(space, lane) }
}
