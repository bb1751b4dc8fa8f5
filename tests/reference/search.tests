// The reference planner's search, which makes every swap until its effort is spent.

import random
import totes/fit { Room }
import ./layout { Layout, Piece, Tote }

// The most that one swap adds to a piece's priority. It's the same for every piece: if it went by
// size, a small one would always be the cheapest to push out, and the search could get stuck.
const max_rise = 1.0

// Some plans can only be reached by a costly swap, such as one piece for two.
const random_swap_chance = 0.02

// `effort` is the number of fit tests that are left. A step that has begun may overdraw it.
pub type Search { effort: Int, rng: random.Rng }

// The seed is fixed, so that the same calls always give the same plan.
pub fn Search.new(effort: Size) -> Search { Search { effort, rng: random.new(0) } }

// Adds as many of the pieces as it can, which come highest priority first, and returns whether they
// all went in. If so, it goes on to empty totes.
pub fn Search.pack(edit self, edit draft: Layout, pieces: [Piece]) -> Bool {
  var stranded = List<Piece>()
  for piece in pieces {
    if not (draft.add_to_first_fit(piece) or draft.add_to_spare_tote(piece)) {
      stranded.push(piece)
    }
  }

  // The easiest go first. Each may spend half of what's left, or its share of a quarter of it all.
  share = @effort / (4 * max(stranded.size, 1))
  var left_out = List<Piece>()
  for piece in reverse stranded {
    if not @squeeze_in(edit draft, [piece], max(@effort / 2, share)) { left_out.push(piece) }
  }

  // A later squeeze may have opened a gap for a piece that had been given up on.
  left_out.retain(piece => not draft.add_to_first_fit(piece))
  if left_out.is_empty() { @empty_totes(edit draft) }
  left_out.is_empty()
}

// Adds all of the pieces, or returns false. Each tries the tote at `home` first, if there is one,
// and only takes a spare tote as a last resort.
pub fn Search.add_all(edit self, edit draft: Layout, pieces: [Piece], home: Size?) -> Bool {
  var rest = List<Piece>()
  for piece in pieces {
    if home is some(at) and draft.totes[at].room.fits(piece.parcel) {
      draft.totes[at].add(piece)
    } else {
      rest.push(piece)
    }
  }

  for done, piece in rest {
    is_added = draft.add_to_first_fit(piece)
      or @squeeze_in(edit draft, [piece], @effort / (rest.size - done))
      or draft.add_to_spare_tote(piece)
    if not is_added { return false }
  }

  true
}

// Shares out the emptiest tote that has nothing packed among the others, again and again until
// that fails.
fn Search.empty_totes(edit self, edit draft: Layout) {
  for _ in 0..draft.totes.size {
    at = emptiest(draft) else return
    var fewer = copy draft
    emptied = fewer.totes.remove(at)
    if not @squeeze_in(edit fewer, emptied.pieces, @effort) { return }
    draft = fewer
  }
}

pub fn emptiest(draft: Layout) -> Size? {
  at = try draft.totes.find_min_by(tote => (tote.has_packed, fullness(tote, draft.empty)))
  if draft.totes[at].has_packed { none } else { at }
}

// The shares of its lanes that a tote has used, added up.
fn fullness(tote: Tote, empty: Room) -> F64 {
  var total = 0.0
  for lane, capacity in empty.counts() {
    if capacity > 0 { total += 1.0 - F64(tote.room.counts()[lane]) / F64(capacity) }
  }

  total
}

// Gets all of the pieces into the draft's totes, or else returns false and leaves it as it was.
fn Search.squeeze_in(edit self, edit draft: Layout, pieces: [Piece], allowance: Int) -> Bool {
  if allowance <= draft.totes.sum(tote => 1 + tote.pieces.size) { return false }
  stop_at = @effort - allowance
  @effort -= draft.totes.size
  if not has_total_room(draft, pieces) { return false }

  // The copy counts as effort too, or many quick squeezes into a huge order could take minutes.
  @effort -= draft.totes.sum(tote => Int(tote.pieces.size))
  var trial = copy draft, waiting = copy pieces
  while waiting.find_max_by(piece => piece.priority) is some(hardest) {
    decreases @effort - stop_at

    @effort -= waiting.size + trial.totes.size
    if @effort <= stop_at { return false }
    piece = waiting.swap_remove(hardest)
    if not (trial.add_to_first_fit(piece) or @swap_in(edit trial, piece, edit waiting)) {
      return false
    }
  }

  draft = trial
  true
}

// Gets the piece in by pushing others out, and returns whether any tote allows that.
fn Search.swap_in(edit self, edit trial: Layout, piece: Piece, edit waiting: List<Piece>) -> Bool {
  at = @choose_tote(trial, piece) else return false
  priority = piece.priority + max_rise * @rng.float()
  trial.totes[at].swap_in(Piece { ..piece, priority }, edit waiting)
  true
}

// Returns the position of the tote with the cheapest swap, or now and then of a random one.
fn Search.choose_tote(edit self, trial: Layout, piece: Piece) -> Size? {
  var best: Size? = none, best_cost = F64.infinity()
  is_random = @rng.chance(random_swap_chance)
  for at, tote in trial.totes {
    @effort -= tote.pieces.size
    cost =
      tote.swap_cost(piece.parcel, if is_random { F64.infinity() } else { best_cost }) else continue
    score = if is_random { @rng.float() } else { cost }
    if score < best_cost { (best, best_cost) = (at, score) }
  }

  best
}

// Whether the totes have enough free space between them. If not, there's no point in searching.
fn has_total_room(draft: Layout, pieces: [Piece]) -> Bool {
  [0, 1, 2, 3].all(lane => {
    needed = pieces.sum(piece => piece.parcel.counts()[lane])
    needed <= draft.totes.sum(tote => tote.room.counts()[lane])
  })
}
