// A trial's totes, side by side in racks of eight, so that one vector instruction works on a rack.
//
// Each tote is a column, with its pieces in rows from the lowest priority up. To swap a piece in,
// it's added first, and then as many of the others as still fit, from the top down. The swap's cost
// is the total priority of those that are pushed out.
//
// As in the fit test, a lane of space that runs short borrows its guard, and adding sizes to it can
// pay that back. That's why the arithmetic on those words wraps.

import ./lanes { no_tote }
import ./layout { Layout, Piece }

const width = 8

// Adding pieces out of order takes quadratic time, so more than this in a tote are sorted first.
const most_unsorted = 64

type Words = [u64; width]

// A piece's two words, and the bits of its priority, which sort as priorities do. `index` says
// which of a trial's pieces it is.
pub data Entry { sizes: u64, marks: u64, rank: u64, index: Size }

pub fn Entry.new(piece: Piece, index: Size) -> Entry {
  Entry { sizes: piece.parcel.sizes, marks: piece.parcel.marks, rank: piece.priority.bits(), index }
}

pub fn Entry.priority(self) -> F64 { F64.from_bits(@rank) }

const infinite = F64.infinity().bits()

// A vacant slot has no size and no marks, so it's never pushed out, and it ranks above every piece.
data Row {
  sizes: Words = [0; width],
  marks: Words = [0; width],
  ranks: Words = [infinite; width],
  indexes: [Size; width] = [0; width],
}

// `spaces` and `bans` are what the packed items leave, and `free` is the space that the pieces then
// leave. They're in the rows from `start` to `end`. `quotes` are from the last survey.
data Rack {
  spaces: Words = [no_tote; width],
  bans: Words = [0; width],
  free: Words = [no_tote; width],
  quotes: Words = [0; width],
  counts: [Size; width] = [0; width],
  start: Size = 0,
  end: Size = 0,
}

// There's always a vacant row before and after each rack's rows. `columns` has each tote's column,
// counting through all of the racks, and `rack_by_row` has each row's rack.
pub type Racks { racks: List<Rack>, rows: List<Row>, rack_by_row: List<Size>, columns: List<Size> }

// Says in one word what it takes to get a piece into a tote, so that the best is just the least.
// - If one piece is pushed out, it's that piece's rank, with its slot in place of the low bits.
//   Slots are numbered through all of the rows.
// - If several are, its high bits are those of a cost that's no more than theirs, and the rest
//   are 0.
// - If the piece fits as things stand, it's 0. A swap that costs nothing can be too.
// - If the packed items keep the piece out, it's `infinite`.
type Quote = u64

// What the least quote shows. `slot` is 0 unless the cheapest swap is sure to push out just the
// piece that's there.
pub data Survey { may_fit_as_is: Bool, slot: Size }

pub fn Racks.new(draft: Layout) -> Racks {
  var counts = List<Size>.filled(draft.totes.size, 0)
  for placed in draft.placed { counts[placed.at] += 1 }

  // A rack takes as long as its fullest tote, so the fullest ones go together.
  var order = List<Size>.filled_by(counts.size, at => at)
  order.sort_by(at => -counts[at])

  var racks = List.filled(order.size.ceil_div(width), Rack {}), rack_by_row: List<Size> = [0]
  var columns = List<Size>.filled(order.size, 0)
  for column, at in order {
    columns[at] = column
    edit rack = racks[column / width]
    rack.spaces[column % width] = draft.totes[at].base.space
    rack.free[column % width] = draft.totes[at].base.space
    rack.bans[column % width] = draft.totes[at].base.bans
    if column % width == 0 {
      (rack.start, rack.end) = (rack_by_row.size, rack_by_row.size)
      rack_by_row.grow_by(counts[at] + 2, column / width)
    }
  }

  var all = Racks { racks, rows: List.filled(rack_by_row.size, Row {}), rack_by_row, columns }
  var indexes = List<Size>.filled_by(draft.placed.size, index => index)
  if counts.any(count => count > most_unsorted) {
    indexes.sort_by(index => -draft.placed[index].piece.priority)
  }

  for index in reverse indexes {
    entry = Entry(draft.placed[index].piece, index)
    all.insert(draft.placed[index].at, entry, entry.rank + 1)
  }

  all
}

pub fn Racks.count(self, at: Size) -> Size {
  @racks[@columns[at] / width].counts[@columns[at] % width]
}

pub fn Racks.entry(self, at: Size, height: Size) -> Entry {
  @get(@bottom_slot(at) + height * width)
}

inline fn Racks.bottom_slot(self, at: Size) -> Size {
  @racks[@columns[at] / width].start * width + @columns[at] % width
}

inline fn Racks.get(self, slot: Size) -> Entry {
  row = @rows[slot / width]
  k = slot % width
  Entry { sizes: row.sizes[k], marks: row.marks[k], rank: row.ranks[k], index: row.indexes[k] }
}

inline fn Racks.set(edit self, slot: Size, entry: Entry) {
  edit row = @rows[slot / width]
  k = slot % width
  row.sizes[k] = entry.sizes
  row.marks[k] = entry.marks
  row.ranks[k] = entry.rank
  row.indexes[k] = entry.index
}

inline fn fits(space: u64, bans: u64, entry: Entry) -> Bool {
  lanes.fits(space, bans, entry.sizes, entry.marks)
}

// The low bits of a quote, which are enough for any slot.
inline fn Racks.slot_bits(self) -> u64 {
  u64.max_value() >> u64(@rows.size * width).leading_zeros()
}

// Quotes for the entry in every tote. This is the search's hot loop. It only looks for the first
// piece that's pushed out of each, so that no row has to wait for the test of the row before.
pub inline fn Racks.survey(edit self, entry: Entry) -> Survey {
  // A tote whose packed items don't pass the fit test with the entry is never offered.
  claim every rack in @racks {
    every k in 0..width {
      fits(rack.spaces[k], rack.bans[k], entry) or rack.quotes[k] == infinite
    }
  }

  bans = lanes.bans_for(entry.marks)
  rank_bits = ~@slot_bits()
  var best = [infinite; width], second_best = [infinite; width]
  for edit rack in @racks {
    // `space` is what the entry would leave if the pieces below this row were gone. The highest row
    // where that's short, or that clashes, has the first piece to be pushed out.
    var space: Words = [0; width], clashes: Words = [0; width]
    var quotes: Words = [0; width], freed: Words = [0; width], clashes_below: Words = [0; width]
    for k in 0..width { space[k] = rack.free[k] -% entry.sizes }
    for height, row in @rows[rack.start..rack.end] {
      first_slot = u64(rack.start + height) * width
      for k in 0..width {
        clash = bans & row.marks[k]
        is_out = not lanes.is_clear(space[k], clash)
        quotes[k] = if is_out { (row.ranks[k] & rank_bits) | first_slot } else { quotes[k] }
        freed[k] = if is_out { row.sizes[k] } else { freed[k] }
        clashes_below[k] = if is_out { clashes[k] } else { clashes_below[k] }
        clashes[k] |= clash
        space[k] +%= row.sizes[k]
      }
    }

    lowest_ranks = @rows[rack.start].ranks
    for k in 0..width {
      is_alone = lanes.is_clear((rack.free[k] -% entry.sizes) +% freed[k], clashes_below[k])
      several = under_sum(quotes[k] & rank_bits, lowest_ranks[k]) & rank_bits
      alone = if quotes[k] == 0 { 0 } else { quotes[k] | u64(k) }
      admitted_quote = if is_alone { alone } else { several }
      quotes[k] = if fits(rack.spaces[k], rack.bans[k], entry) { admitted_quote } else { infinite }
      second_best[k] = min(second_best[k], max(best[k], quotes[k]))
      best[k] = min(best[k], quotes[k])
    }

    rack.quotes = quotes
  }

  // Quotes that only differ in their slots are too close to call.
  least = spread_least(best)
  var tied: u8 = 0, also_tied: u8 = 0
  for k in 0..width {
    tied |= if (best[k] & rank_bits) <= least[k] { u8(1) << k } else { 0 }
  }

  for k in 0..width {
    also_tied |= if (second_best[k] & rank_bits) <= least[k] { u8(1) << k } else { 0 }
  }

  if tied.count_ones() > 1 or also_tied != 0 {
    return Survey { may_fit_as_is: least[0] == 0, slot: 0 }
  }

  Survey { may_fit_as_is: least[0] == 0, slot: Size(least[0] & ~rank_bits) }
}

// Returns the bits of a float that's no more than the sum of two others. The mean of their bits is
// at most their mean, and 1 more in the exponent doubles that, unless it's zero.
inline fn under_sum(high: u64, low: u64) -> u64 { (high >> 1) + (low >> 1) + min(low, 1 << 52) }

// Returns the least word in every column.
inline fn spread_least(words: Words) -> Words {
  var of_two: Words = [0; width], of_four: Words = [0; width], of_all: Words = [0; width]
  for k in 0..width { of_two[k] = min(words[k], words[k ^ 1]) }
  for k in 0..width { of_four[k] = min(of_two[k], of_two[k ^ 2]) }
  for k in 0..width { of_all[k] = min(of_four[k], of_four[k ^ 4]) }
  of_all
}

// These next methods go by the last survey, so they have to be given the same entry.

inline fn Racks.quote(self, at: Size) -> Quote {
  @racks[@columns[at] / width].quotes[@columns[at] % width]
}

// Whether the tote's packed items leave room for the entry.
pub fn Racks.admits(self, at: Size) -> Bool { @quote(at) != infinite }

// Returns the slot of the one piece that the entry would push out of the tote, or else 0.
pub fn Racks.lone_slot(self, at: Size) -> Size { Size(@quote(at) & @slot_bits()) }

// Returns the first tote that the entry fits as things stand.
pub fn Racks.first_fit(self, entry: Entry) -> Size? {
  for at in 0..@columns.size {
    if @quote(at) == 0 and @swap_cost(at, entry) is none { return at }
  }

  none
}

// Returns the first of the totes where a swap costs the least. It only works out the exact cost
// where the quote could beat every swap of one for one.
pub fn Racks.cheapest(self, entry: Entry) -> Size? {
  slot_bits = @slot_bits()
  var ceiling = infinite - 1, best: Size? = none, least = F64.infinity()
  for rack in @racks {
    for quote in rack.quotes {
      ceiling = min(ceiling, if (quote & slot_bits) != 0 { quote | slot_bits } else { infinite })
    }
  }

  for at in 0..@columns.size {
    if @quote(at) > ceiling { continue }
    cost = @swap_cost(at, entry) else 0.0
    if cost < least { (best, least) = (at, cost) }
  }

  best
}

// Returns none if nothing would be pushed out.
fn Racks.swap_cost(self, at: Size, entry: Entry) -> F64? {
  bottom = @bottom_slot(at)
  var space = @space_after(at, entry), cost: F64? = none
  for height in reverse 0..@count(at) {
    other = @get(bottom + height * width)
    if fits(space, lanes.bans_for(entry.marks), other) {
      space = lanes.subtract(space, other.sizes)
    } else {
      cost = (cost else 0.0) + other.priority()
    }
  }

  cost
}

inline fn Racks.space_after(self, at: Size, entry: Entry) -> u64 {
  lanes.subtract(@racks[@columns[at] / width].spaces[@columns[at] % width], entry.sizes)
}

// Adds an entry that fits, below any others of its priority.
pub fn Racks.add(edit self, at: Size, entry: Entry) { @insert(at, entry, entry.rank) }

// Puts the entry above just those whose rank is under `limit`.
inline fn Racks.insert(edit self, at: Size, entry: Entry, limit: u64) {
  number = @columns[at] / width
  end = @racks[number].start + @count(at) + 1
  if end == (@racks.get(number + 1)?.start else @rows.size) { @add_row(number, end) }

  var slot: Size = @bottom_slot(at) + @count(at) * width
  while limit <= @get(slot - width).rank < infinite {
    @set(slot, @get(slot - width))
    slot -= width
  }

  @set(slot, entry)
  @racks[number].counts[slot % width] += 1
  @racks[number].free[slot % width] -%= entry.sizes
  @racks[number].end = max(@racks[number].end, end)
}

fn Racks.add_row(edit self, number: Size, row: Size) {
  @rows.insert(row, Row {})
  @rack_by_row.insert(row, number)
  for edit later in @racks[number + 1..] {
    (later.start, later.end) = (later.start + 1, later.end + 1)
  }
}

// Swaps the entry into a tote that admits it, and adds what it pushes out to `out`.
pub fn Racks.swap_in(edit self, at: Size, entry: Entry, edit out: List<Entry>) {
  bottom = @bottom_slot(at)
  count = @count(at)

  // Those that stay close up toward the top, and then all drop together, so each moves just twice.
  var space = @space_after(at, entry), gone = 0
  for height in reverse 0..count {
    other = @get(bottom + height * width)
    if fits(space, lanes.bans_for(entry.marks), other) {
      space = lanes.subtract(space, other.sizes)
      @set(bottom + (height + gone) * width, other)
    } else {
      out.push(other)
      gone += 1
    }
  }

  // The slot above the top one is vacant, and so is each slot that it's copied to.
  for height in 0..count {
    @set(bottom + height * width, @get(bottom + min(height + gone, count) * width))
  }

  edit rack = @racks[@columns[at] / width]
  rack.counts[bottom % width] -= gone
  rack.free[bottom % width] = space +% entry.sizes
  rack.end = rack.start + (rack.counts.max() else 0)
  @insert(at, entry, entry.rank + 1)
}

// Does what `swap_in` does when it pushes out just the piece in this slot, and returns that piece.
pub inline fn Racks.exchange(edit self, slot: Size, entry: Entry) -> Entry {
  out = @get(slot)
  @racks[@rack_by_row[slot / width]].free[slot % width] +%= out.sizes -% entry.sizes
  var gap = slot
  while @get(gap + width).rank <= entry.rank {
    @set(gap, @get(gap + width))
    gap += width
  }

  while entry.rank < @get(gap - width).rank < infinite {
    @set(gap, @get(gap - width))
    gap -= width
  }

  @set(gap, entry)
  out
}
