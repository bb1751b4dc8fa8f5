// Eight totes side by side, so that one vector instruction works on all of them.
//
// Each tote is a column, with its pieces from the highest priority down.

import ./lanes
import ./layout { Tote }

pub const width = 8

pub type Column = Int where 0 <= it < width

// A piece's two words and its priority. `index` says which of a trial's pieces it is.
pub data Entry { sizes: u64, marks: u64, priority: F64, index: Size }

// A slot with no piece has no size and no marks, so it's never pushed out.
data Row {
  sizes: [u64; width] = [0; width],
  marks: [u64; width] = [0; width],
  priorities: [F64; width] = [-1.0; width],
  indexes: [Size; width] = [0; width],
}

inline fn Row.get(self, column: Column) -> Entry {
  Entry {
    sizes: @sizes[column],
    marks: @marks[column],
    priority: @priorities[column],
    index: @indexes[column],
  }
}

inline fn Row.set(edit self, column: Column, entry: Entry) {
  @sizes[column] = entry.sizes
  @marks[column] = entry.marks
  @priorities[column] = entry.priority
  @indexes[column] = entry.index
}

// `spaces` and `bans` are what the packed items leave. A column with no tote has its guards clear,
// so nothing fits there.
pub type Rack {
  spaces: [u64; width] = [~lanes.guards; width],
  bans: [u64; width] = [0; width],
  counts: [Size; width] = [0; width],
  rows: List<Row> = [],
}

// What it takes to get a parcel into each tote. `costs` has the total priority of the pieces that
// it would push out, `fits_as_is` if there are none, or infinity if the packed items keep it out.
// Where it would push out just one, `rows` has that one's row, and otherwise a negative number.
pub data Prices { costs: [F64; width], rows: [Int; width] }

pub const fits_as_is = -1.0

pub fn Rack.new(totes: [Tote]) -> Rack {
  require totes.size <= width

  var rack = Rack {}
  for column, tote in totes {
    rack.spaces[column] = tote.base.space
    rack.bans[column] = tote.base.bans
  }

  rack
}

// Whether the packed items leave room for the entry.
pub inline fn Rack.admits(self, column: Column, entry: Entry) -> Bool {
  (lanes.shortfall(@spaces[column], entry.sizes) | (@bans[column] & entry.marks)) == 0
}

pub fn Rack.count(self, column: Column) -> Size { @counts[column] }
pub fn Rack.entry(self, column: Column, row: Size) -> Entry { @rows[row].get(column) }

// Prices `swap_in` for every tote at once. This is the search's hot loop.
pub inline fn Rack.prices(self, entry: Entry) -> Prices {
  bans = entry.marks.rotate_left(32)
  var spaces = [u64(0); width], costs = [0.0; width], tallies = [0; width]
  for k in 0..width {
    fits = @admits(k, entry)
    spaces[k] = ~(@spaces[k] -% entry.sizes)
    costs[k] = if fits { 0.0 } else { F64.infinity() }
    tallies[k] = if fits { 1 << 32 } else { -1 << 32 }
  }

  for at, row in @rows {
    for k in 0..width {
      next = spaces[k] +% row.sizes[k]
      stays = ((bans & row.marks[k]) == 0) & ((next & lanes.guards) == 0)
      spaces[k] = if stays { next } else { spaces[k] }
      costs[k] = if stays { costs[k] } else { costs[k] + row.priorities[k] }
      tallies[k] = if stays { tallies[k] } else { tallies[k] +% (at - (1 << 32)) }
    }
  }

  for k in 0..width {
    costs[k] = if tallies[k] == 1 << 32 { fits_as_is } else { costs[k] }
  }

  Prices { costs, rows: tallies }
}

// Adds a piece that fits, below any others of its priority.
pub fn Rack.add(edit self, column: Column, entry: Entry) {
  @insert(column, entry, above => above < entry.priority)
}

inline fn Rack.insert(edit self, column: Column, entry: Entry, passes: fn(F64) -> Bool) {
  var at = @counts[column]
  if at == @rows.size { @rows.push(Row {}) }
  while at > 0 and passes(@rows[at - 1].priorities[column]) {
    above = @rows[at - 1].get(column)
    @rows[at].set(column, above)
    at -= 1
  }

  @rows[at].set(column, entry)
  @counts[column] += 1
}

// Adds the piece first and then as many of the others as still fit, and pushes the rest to `out`.
pub fn Rack.swap_in(edit self, column: Column, entry: Entry, edit out: List<Entry>) {
  require @admits(column, entry)

  bans = entry.marks.rotate_left(32)
  var space = lanes.subtract(@spaces[column], entry.sizes), kept = 0
  for at in 0..@counts[column] {
    other = @rows[at].get(column)
    @rows[at].set(column, Row {}.get(0))
    if (lanes.shortfall(space, other.sizes) | (bans & other.marks)) == 0 {
      space = lanes.subtract(space, other.sizes)
      @rows[kept].set(column, other)
      kept += 1
    } else {
      out.push(other)
    }
  }

  @counts[column] = kept
  @insert(column, entry, above => above <= entry.priority)
  @rows.truncate(@counts.max() else 0)
}

// Does what `swap_in` does when it pushes out just the piece in this row, and returns that piece.
pub inline fn Rack.exchange(edit self, column: Column, row: Size, entry: Entry) -> Entry {
  out = @rows[row].get(column)
  var at = row
  while at > 0 and @rows[at - 1].priorities[column] <= entry.priority {
    above = @rows[at - 1].get(column)
    @rows[at].set(column, above)
    at -= 1
  }

  while at + 1 < @rows.size and @rows[at + 1].priorities[column] > entry.priority {
    below = @rows[at + 1].get(column)
    @rows[at].set(column, below)
    at += 1
  }

  @rows[at].set(column, entry)
  out
}
