// Moves and swaps pieces between totes, to fit more in or to empty one.
//
// A squeeze that can't succeed would spend all of its effort finding that out, so it's skipped once
// that has been shown. But it would also use up effort and random numbers, which changes what the
// next one does. So it's only skipped if no later squeeze can succeed, and skipping never changes a
// plan.

import random
import ../fit { Parcel, Room }
import ./bound
import ./exhaust
import ./layout { Key, Layout, Piece, has_piece }
import ./packing
import ./trial { Trial }

// Most squeezes that succeed take less effort than this, so it comes before the costlier check.
const first_try = 8_000

// That check may take this fraction of the effort that it could save.
const check_divisor = 32

// The pieces that need a squeeze are sure of this fraction of the effort between them.
const share_divisor = 4

// `effort` is the number of fit tests that are left. A step that has begun may overdraw it.
// `check_budget` is a separate budget for showing that squeezes are hopeless.
pub type Search { effort: Int, check_budget: Int, rng: random.Rng }

// `:hopeless` means that the squeezes which were to follow would fail too.
type Outcome = placed | failed | hopeless

// The seed is fixed, so that the same calls always give the same plan.
pub fn Search.new(effort: Size) -> Search {
  Search { effort, check_budget: effort, rng: random.new(0) }
}

// Adds as many of the pieces as it can, which come highest priority first, and returns the rest in
// that order. If they all go in, it goes on to empty totes.
pub fn Search.pack(edit self, edit draft: Layout, pieces: [Piece]) -> List<Piece> {
  claim draft.keeps_cart_of(old draft)
  claim has_gained_from(old draft, draft, pieces)
  claim if has_spares_for(old draft, pieces) {
    result.is_empty() and every piece in pieces { draft.holds(piece.key()) }
  }

  var stranded = List<Piece>()
  for done, piece in pieces {
    invariant draft.totes.size <= (old draft).totes.size + done
    invariant if has_spares_for(old draft, pieces) {
      stranded.is_empty() and every each in pieces[..done] { draft.holds(each.key()) }
    }

    invariant every each in stranded { has_piece(pieces, each.key()) }

    if not (draft.add_to_first_fit(piece) or draft.add_to_spare_tote(piece)) {
      stranded.push(piece)
    }
  }

  // The easiest go first, and each may spend half of what's left. A dozen hopeless ones would leave
  // nothing for the rest, so each is also sure of a small share, even if that overdraws the effort.
  share = @effort / (share_divisor * max(stranded.size, 1))
  var left_out = List<Piece>(), is_hopeless = false
  for at, piece in reverse stranded {
    invariant every each in left_out { has_piece(pieces, each.key()) }

    if not is_hopeless {
      outcome = @squeeze_in(edit draft, [piece], max(@effort / 2, share), stranded[..at])
      if outcome is :placed { continue }
      is_hopeless = outcome is :hopeless
    }

    left_out.push(piece)
  }

  // A later squeeze may have opened a gap for a piece that had been given up on.
  var rest = List<Piece>()
  for piece in left_out {
    if not draft.add_to_first_fit(piece) { rest.push(piece) }
  }

  if rest.is_empty() { @empty_totes(edit draft) }
  rest.reverse()
  rest
}

pub spec fn has_spares_for(draft: Layout, pieces: [Piece]) -> Bool {
  draft.totes.size + pieces.size <= draft.max_totes
}

// No piece has been lost, and any new ones are among these.
pub spec fn has_gained_from(before: Layout, after: Layout, pieces: [Piece]) -> Bool {
  every key: Key {
    if before.holds(key) { after.holds(key) } else if after.holds(key) { has_piece(pieces, key) }
  }
}

// Adds all of the pieces, or returns false. Each tries the tote at `home` first, if there is one,
// and only takes a spare tote as a last resort.
pub fn Search.add_all(edit self, edit draft: Layout, pieces: [Piece], home: Size?) -> Bool {
  claim draft.keeps_cart_of(old draft)
  claim has_gained_from(old draft, draft, pieces)
  claim if has_spares_for(old draft, pieces) { result }
  claim if result {
    every piece in pieces { draft.holds(piece.key()) }
  }

  var rest = List<Piece>()
  for piece in pieces {
    invariant every each in rest { has_piece(pieces, each.key()) }

    if home is some(at) and draft.rooms[at].fits(piece.parcel) {
      draft.add(piece, at)
    } else {
      rest.push(piece)
    }
  }

  for done, piece in rest {
    invariant draft.totes.size <= (old draft).totes.size + done
    invariant has_gained_from(old draft, draft, pieces)
    invariant every each in pieces {
      draft.holds(each.key()) or has_piece(rest[done..], each.key())
    }

    if draft.add_to_first_fit(piece) { continue }
    remaining = rest.size - done

    // If this one takes a spare tote, the next squeeze has a different layout.
    later: [Piece]? = if remaining > 1 and draft.has_spare_tote() { none } else { [] }
    outcome = @squeeze_in(edit draft, [piece], @effort / remaining, later)
    if outcome is not :placed and not draft.add_to_spare_tote(piece) { return false }
  }

  true
}

// Shares out the emptiest tote that has nothing packed among the others, again and again until
// that fails.
pub fn Search.empty_totes(edit self, edit draft: Layout) {
  claim draft.keeps_cart_of(old draft)
  claim every key: Key { draft.holds(key) == (old draft).holds(key) }

  for _ in 0..draft.totes.size {
    var (fewer, pieces) = draft.without_tote(emptiest(draft) else return)
    if @squeeze_in(edit fewer, pieces, @effort, []) is not :placed { return }
    draft = fewer
  }
}

// Returns the position of the emptiest tote that has nothing packed.
pub fn emptiest(draft: Layout) -> Size? {
  claim if result is some(at) { at < draft.totes.size and not draft.totes[at].has_packed }

  var best: Size? = none, least = F64.infinity()
  for at, tote in draft.totes {
    if tote.has_packed { continue }
    used = fullness(draft.rooms[at], draft.empty)
    if used < least { (best, least) = (at, used) }
  }

  best
}

// The shares of its lanes that a tote has used, added up.
fn fullness(room: Room, empty: Room) -> F64 {
  var total = 0.0
  for lane, capacity in empty.counts() {
    if capacity > 0 { total += 1.0 - F64(room.counts()[lane]) / F64(capacity) }
  }

  total
}

// Gets all of the pieces into the draft's totes, or else leaves it as it was. `later` has the
// pieces that would then each be squeezed into this same draft, or is none if another draft would
// be next.
fn Search.squeeze_in(
  edit self,
  edit draft: Layout,
  pieces: [Piece],
  allowance: Int,
  later: [Piece]?,
) -> Outcome {
  claim draft.keeps_cart_of(old draft) and draft.totes.size == (old draft).totes.size
  claim every key: Key {
    draft.holds(key) == ((old draft).holds(key) or (result is :placed and has_piece(pieces, key)))
  }

  claim if result is :hopeless { is_beyond(old draft, pieces, later) }

  // Less than this wouldn't even pay for the copy below.
  if allowance <= draft.totes.size + draft.placed.size { return :failed }
  stop_at = @effort - allowance
  @effort -= draft.totes.size
  if not has_total_room(draft, pieces) { return :failed }
  if @is_hopeless(draft, pieces, later, 0) { return :hopeless }

  // The copy counts as effort too, or many quick squeezes into a huge order could take minutes.
  @effort -= draft.placed.size
  var attempt = Trial(draft, pieces)
  var ending = attempt.run(edit @rng, edit @effort, stop_at, @effort - first_try)
  if ending is :paused {
    if @is_hopeless(draft, pieces, later, allowance / check_divisor) { return :hopeless }
    ending = attempt.run(edit @rng, edit @effort, stop_at, Int.min_value())
  }

  if ending is not :placed { return :failed }
  attempt.copy_to(edit draft, pieces)
  :placed
}

// Whether it's certain that the draft can't take the pieces, nor any one of the later ones. Where
// their totals don't show that, it spends up to `exhaust_limit` on trying every way.
fn Search.is_hopeless(
  edit self,
  draft: Layout,
  pieces: [Piece],
  later: [Piece]?,
  exhaust_limit: Int,
) -> Bool {
  claim if result { is_beyond(draft, pieces, later) }

  others = later else return false
  @rules_out(draft, pieces, exhaust_limit)
    and others.all(other => @rules_out(draft, [other], exhaust_limit))
}

// Whether it's certain that the draft's totes can't take all of these pieces too. They come highest
// priority first.
pub fn is_overloaded(draft: Layout, take pieces: List<Piece>, effort: Size) -> Bool {
  claim if result { not draft.could_take(old pieces) }

  proof layout.could_take_reversed(draft, pieces)
  pieces.reverse()
  var checker = Search(effort)
  checker.rules_out(draft, pieces, effort / check_divisor)
}

spec fn is_beyond(draft: Layout, pieces: [Piece], later: [Piece]?) -> Bool {
  not draft.could_take(pieces)
    and later is some(others)
    and every other in others { not draft.could_take([other]) }
}

// Trying every way starts from the last piece, and rules out far more if that's the hardest.
fn Search.rules_out(edit self, draft: Layout, pieces: [Piece], exhaust_limit: Int) -> Bool {
  claim if result { not draft.could_take(pieces) }

  @check_budget -= draft.totes.size + draft.placed.size
  if @check_budget <= 0 { return false }
  var parcels = List<Parcel>()
  parcels.reserve(draft.placed.size + pieces.size)
  for placed in draft.placed { parcels.push(placed.piece.parcel) }
  for piece in pieces { parcels.push(piece.parcel) }
  rooms = draft.totes.map(tote => tote.base)
  if bound.rules_out(rooms, parcels, edit @check_budget) { return true }

  var budget = min(@check_budget, exhaust_limit)
  if budget <= 0 { return false }
  @check_budget -= budget
  is_ruled_out = exhaust.rules_out(rooms, parcels, edit budget)
  @check_budget += max(budget, 0)
  is_ruled_out
}

// Whether the totes have enough free space between them. If not, there's no point in searching.
pub fn has_total_room(draft: Layout, pieces: [Piece]) -> Bool {
  claim if draft.could_take(pieces) { result }

  prove every lane in 0..4 {
    if draft.could_take(pieces) {
      pieces.sum(piece => piece.parcel.counts()[lane])
        <= draft.rooms.sum(room => room.counts()[lane])
    }
  } by {
    layout.needs_total_room(draft, pieces, lane)
  }

  [0, 1, 2, 3].all(lane => {
    needed = pieces.sum(piece => piece.parcel.counts()[lane])
    needed <= draft.rooms.sum(room => room.counts()[lane])
  })
}
