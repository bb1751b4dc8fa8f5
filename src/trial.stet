// One attempt to get some more pieces into a layout's totes, by moves and swaps.
//
// A piece that fits nowhere is swapped into the tote where it pushes out the least, and what it
// pushes out looks for room in turn. A piece's priority rises each time it has to do that, so the
// awkward ones come to stay put, and the search doesn't go round in circles.

import random { Rng }
import ./layout { Layout, Piece }
import ./rack { Entry, Rack, width }

// The most that one swap adds to a piece's priority. It's the same for every piece: if it went by
// size, a small one would always be the cheapest to push out, and the search could get stuck.
const max_rise = 1.0

// Some plans can only be reached by a costly swap, such as one piece for two.
const random_swap_chance = 0.02

// `piece_count` includes those that are waiting.
pub type Trial { racks: List<Rack>, tote_count: Size, piece_count: Size, waiting: List<Entry> }

pub type Ending = placed | failed | paused

// One tote's position, and its entries in a rack's prices.
data Choice { at: Size, cost: F64, row: Int }

pub fn Trial.new(draft: Layout, pieces: [Piece]) -> Trial {
  var racks = List<Rack>()
  for totes in draft.totes.chunks(width) { racks.push(Rack(totes)) }
  for index, placed in draft.placed {
    racks[placed.at / width].add(placed.at % width, entry_for(placed.piece, index))
  }

  waiting = List.filled_by(pieces.size, at => entry_for(pieces[at], draft.placed.size + at))
  piece_count = draft.placed.size + pieces.size
  Trial { racks, tote_count: draft.totes.size, piece_count, waiting }
}

fn entry_for(piece: Piece, index: Size) -> Entry {
  Entry { sizes: piece.parcel.sizes, marks: piece.parcel.marks, priority: piece.priority, index }
}

// Rearranges the draft and the pieces that the trial began with, to match its totes.
pub fn Trial.copy_to(self, edit draft: Layout, pieces: [Piece]) {
  before = draft.take_all()
  for at in 0..@tote_count {
    holder = @racks[at / width]
    for row in 0..holder.count(at % width) {
      Entry { index, priority, .. } = holder.entry(at % width, row)
      piece = if index < before.size { before[index].piece } else { pieces[index - before.size] }
      draft.add(Piece { ..piece, priority }, at)
    }
  }
}

// Places the waiting pieces, hardest first, until the effort is down to `stop_at`. Each step costs
// 1 for every tote and waiting piece, and a swap costs 1 more for every other piece. Once the
// effort is down to `pause_at`, it returns between two steps, and another call carries on from
// there.
pub simd fn Trial.run(
  edit self,
  edit rng: Rng,
  edit effort: Int,
  stop_at: Int,
  pause_at: Int,
) -> Ending {
  while @waiting.find_max_by(piece => piece.priority) is some(hardest) {
    decreases effort - stop_at

    if effort <= pause_at { return :paused }
    var piece = @waiting.swap_remove(hardest), next_hardest = -1.0
    for other in @waiting { next_hardest = max(next_hardest, other.priority) }

    // Nearly every step swaps one piece for another, which is then the hardest. This loop goes on
    // for as long as they do.
    loop {
      decreases effort - stop_at

      effort -= @waiting.size + 1 + @tote_count
      if effort <= stop_at { return :failed }
      var choice = @cheapest(piece)
      if choice.cost == rack.fits_as_is {
        @racks[choice.at / width].add(choice.at % width, piece)
        break
      }

      effort -= @piece_count - @waiting.size - 1
      is_random = rng.chance(random_swap_chance)
      if choice.cost == F64.infinity() { return :failed }
      if is_random {
        choice = Choice { ..choice, at: @random_tote(piece, edit rng), row: -1 }
      }

      piece.priority += max_rise * rng.float()
      edit chosen = @racks[choice.at / width]
      if choice.row < 0 {
        chosen.swap_in(choice.at % width, piece, edit @waiting)
        break
      }

      piece = chosen.exchange(choice.at % width, choice.row, piece)
      if piece.priority <= next_hardest or effort <= pause_at {
        @waiting.push(piece)
        break
      }
    }
  }

  :placed
}

// Returns one of the totes whose packed items leave room for the piece.
fn Trial.random_tote(self, piece: Entry, edit rng: Rng) -> Size {
  var best: Size = 0, least = F64.infinity()
  for at in 0..@tote_count {
    if not @racks[at / width].admits(at % width, piece) { continue }
    score = rng.float()
    if score < least { (best, least) = (at, score) }
  }

  best
}

// Returns the first of the totes where the piece costs the least.
inline fn Trial.cheapest(self, piece: Entry) -> Choice {
  var costs = [F64.infinity(); width], rows = [0; width], racks: [Size; width] = [0; width]
  for at, each in @racks {
    prices = each.prices(piece)
    for k in 0..width {
      is_better = prices.costs[k] < costs[k]
      rows[k] = if is_better { prices.rows[k] } else { rows[k] }
      racks[k] = if is_better { at } else { racks[k] }
      costs[k] = lesser(prices.costs[k], costs[k])
    }
  }

  var of_two = [0.0; width], of_four = [0.0; width], least = [0.0; width], found: u8 = 0
  for k in 0..width { of_two[k] = lesser(costs[k], costs[k ^ 4]) }
  for k in 0..width { of_four[k] = lesser(of_two[k], of_two[k ^ 2]) }
  for k in 0..width { least[k] = lesser(of_four[k], of_four[k ^ 1]) }
  for k in 0..width {
    found |= if costs[k] == least[k] { u8(1) << k } else { 0 }
  }

  var column = found.trailing_zeros()
  if (found & (found -% 1)) != 0 {
    for k in column + 1..width {
      if ((found >> k) & 1) == 1 and racks[k] < racks[column] { column = k }
    }
  }

  Choice { at: racks[column] * width + column, cost: least[0], row: rows[column] }
}

inline fn lesser(a: F64, b: F64) -> F64 {
  if a < b { a } else { b }
}
