// One attempt to get some more pieces into a layout's totes, by moves and swaps.
//
// A piece that fits nowhere is swapped into the tote where it pushes out the least, and what it
// pushes out looks for room in turn. A piece's priority rises each time it has to do that, so the
// awkward ones come to stay put, and the search doesn't go round in circles.

import random { Rng }
import ./layout { Key, Layout, Piece, has_piece }
import ./racks { Entry, Racks }

// The most that one swap adds to a piece's priority. It's the same for every piece: if it went by
// size, a small one would always be the cheapest to push out, and the search could get stuck.
const max_rise = 1.0

// Some plans can only be reached by a costly swap, such as one piece for two.
const random_swap_chance = 0.02

// `piece_count` includes those that are waiting.
pub type Trial { racks: Racks, tote_count: Size, piece_count: Size, waiting: List<Entry> }

pub type Ending = placed | failed | paused

pub fn Trial.new(draft: Layout, pieces: [Piece]) -> Trial {
  waiting = List.filled_by(pieces.size, at => Entry(pieces[at], draft.placed.size + at))
  piece_count = draft.placed.size + pieces.size
  Trial { racks: Racks(draft), tote_count: draft.totes.size, piece_count, waiting }
}

// Rearranges the draft and the pieces that the trial began with, to match its totes. Nothing about
// the swaps is proved, so this checks that each piece fits where they put it, and that none is
// lost.
pub fn Trial.copy_to(self, edit draft: Layout, pieces: [Piece]) {
  claim every key: Key {
    draft.holds(key) == ((old draft).holds(key) or has_piece(pieces, key))
  }

  all = draft.take_all() + pieces
  var is_copied = List.filled(all.size, false)
  for at in 0..@tote_count {
    invariant has_copied(draft, all, is_copied)

    for height in reverse 0..@racks.count(at) {
      entry = @racks.entry(at, height)
      draft.add(Piece { ..all[entry.index], priority: entry.priority() }, at)
      is_copied[entry.index] = true
    }
  }

  if is_copied.has(false) { panic("a trial lost a piece") }
}

spec fn has_copied(draft: Layout, all: [Piece], is_copied: [Bool]) -> Bool {
  is_copied.size == all.size
    and (every index, piece in all {
      if is_copied[index] { draft.holds(piece.key()) }
    })
    and every key: Key {
      if draft.holds(key) { has_piece(all, key) }
    }
}

// Places the waiting pieces, hardest first, until the effort is down to `stop_at`. Each step costs
// 1 for every tote and waiting piece, and a swap costs 1 more for every other piece. Once the
// effort is down to `pause_at`, it returns between two steps, and another call carries on from
// there.
pub simd fn Trial.run(
  edit self,
  edit rng: Rng,
  edit effort: Int,
  stop_at: Int,
  pause_at: Int,
) -> Ending {
  while @waiting.find_max_by(piece => piece.rank) is some(hardest) {
    decreases effort - stop_at

    if effort <= pause_at { return :paused }
    var piece = @waiting.swap_remove(hardest), next_hardest: u64 = 0
    for other in @waiting { next_hardest = max(next_hardest, other.rank) }

    // Nearly every step swaps one piece for another, which is then the hardest. This loop goes on
    // for as long as they do.
    loop {
      decreases effort - stop_at

      effort -= @waiting.size + 1 + @tote_count
      if effort <= stop_at { return :failed }
      survey = @racks.survey(piece)
      if survey.may_fit_as_is and @racks.first_fit(piece) is some(at) {
        @racks.add(at, piece)
        break
      }

      effort -= @piece_count - @waiting.size - 1
      is_random = rng.chance(random_swap_chance)
      var slot = survey.slot
      if is_random or slot == 0 {
        chosen = if is_random { @random_tote(edit rng) } else { @racks.cheapest(piece) }
        at = chosen else return :failed
        slot = @racks.lone_slot(at)
        if slot == 0 {
          @racks.swap_in(at, raised(piece, edit rng), edit @waiting)
          break
        }
      }

      piece = @racks.exchange(slot, raised(piece, edit rng))
      if piece.rank <= next_hardest or effort <= pause_at {
        @waiting.push(piece)
        break
      }
    }
  }

  :placed
}

inline fn raised(piece: Entry, edit rng: Rng) -> Entry {
  Entry { ..piece, rank: (piece.priority() + max_rise * rng.float()).bits() }
}

// Returns one of the totes whose packed items leave room for the piece.
fn Trial.random_tote(self, edit rng: Rng) -> Size? {
  var best: Size? = none, least = F64.infinity()
  for at in 0..@tote_count {
    if not @racks.admits(at) { continue }
    score = rng.float()
    if score < least { (best, least) = (at, score) }
  }

  best
}
