// Gets more pieces onto a cart that can't take them all, when there are too many to try every way.
//
// Each tote in turn is refilled with the smallest pieces, from among its own and those that are
// left out, if that's better than what it had. So the largest end up left out, along with those
// that clash with many others. The room that this frees is scattered, and squeezes then gather it.

import ../fit { Room }
import ./lanes
import ./layout { Key, Layout, Piece, has_piece }
import ./search { Search, has_gained_from }

// Leaving a piece out only helps in the lanes that run short, so those count for far more here.
const lane_power = 4

// A tote is refilled to suit each of this many of the commonest goods.
const max_goods = 4

// A round's squeezes may spend this much for each piece on the cart. More seldom gets another on.
const effort_per_piece = 1_000

// The pieces to choose from, smallest first. The code below names them by their positions.
// - `least_from` has, for each position, the least that any piece from there on takes in each lane.
// - `bans` has the sets of marks that a refill may keep out of a tote.
type Stock { pieces: List<Piece>, least_from: List<u64>, bans: List<u64> }

// Changes which of the `optional` pieces the draft has, but only to get more of them on. Its other
// pieces may move, but they stay on the cart.
pub fn choose(edit draft: Layout, optional: [Piece], effort: Size) {
  claim draft.differs_only_in(old draft, optional)

  stock = Stock(optional, draft.empty)
  var left = Int(effort), is_stuck = false
  while left > 0 {
    invariant draft.differs_only_in(old draft, optional)

    // It can pay for a tote to give up many small foods for a few cleaners, since those foods may
    // then take the place of one large one elsewhere. No tote would do that for its own sake.
    handed_over = if is_stuck { search.emptiest(draft) } else { none }
    var (next, left_out) = stock.refill_all(draft, handed_over)
    allowance = min(left / 2, effort_per_piece * next.placed.size)
    var searcher = Search(allowance)
    has_all = searcher.pack(edit next, left_out).is_empty()
    has_gained = next.placed.size > draft.placed.size
    if has_gained { draft = next }
    if has_all or (is_stuck and not has_gained) { return }
    is_stuck = not has_gained

    // The whole allowance counts, or skipping a hopeless squeeze could change the plan.
    left -= allowance + optional.size * draft.totes.size
  }
}

fn Stock.new(optional: [Piece], empty: Room) -> Stock {
  claim every key: Key { has_piece(result.pieces, key) == has_piece(optional, key) }

  var pieces = copy optional
  layout.rank(edit pieces, empty, lane_power)
  layout.sort_hardest_first(edit pieces)
  pieces.reverse()

  var least_from = pieces.map(piece => piece.parcel.sizes)
  for at in reverse 1..pieces.size {
    least_from[at - 1] = lanes.least(least_from[at - 1], least_from[at])
  }

  bans = common_bans(pieces)
  Stock { pieces, least_from, bans }
}

// Returns what each of the commonest goods would keep out of a tote, and then no bans at all.
// Without those, one small bottle of bleach would go in first and keep out all the food.
fn common_bans(pieces: [Piece]) -> List<u64> {
  var all_marks: u64 = 0, counts = Map<u64, Int>()
  for piece in pieces { all_marks |= piece.parcel.marks }
  for piece in pieces {
    counts.increment(lanes.bans_for(piece.parcel.marks) & all_marks)
  }

  commonest = counts.entry_list().sorted_by(entry => -entry.value)
  var bans = commonest.first_items(max_goods).map(entry => entry.key)
  bans.push_unique(0)
  bans
}

// Returns the draft with each tote refilled, and the pieces that are then left out, largest first.
// The tote at `handed_over` goes first, and takes what's left out in place of its own.
fn Stock.refill_all(self, draft: Layout, handed_over: Size?) -> (Layout, List<Piece>) {
  claim result.0.differs_only_in(draft, @pieces)
  claim every piece in result.1 { has_piece(@pieces, piece.key()) }

  var (next, held) = draft.without_pieces(@pieces)
  var waiting = List<Size>.filled_by(@pieces.size, position => position)
  remove_all(edit waiting, held.flat_map(own => own).sorted())
  if handed_over is some(at) {
    @refill(edit next, at, [], edit waiting)
    waiting = (waiting + replace(edit held[at], [])).sorted()
  }

  for at, own in held { @refill(edit next, at, own, edit waiting) }

  // A piece that one tote gave up may fit an earlier one.
  var left_out = List<Piece>()
  for position in waiting {
    if not next.add_to_first_fit(@pieces[position]) { left_out.push(@pieces[position]) }
  }

  left_out.reverse()
  (next, left_out)
}

// Gives a tote whichever choice has the most pieces, and then the smallest. That may be its `own`
// again, and any of those that it doesn't take join the `waiting` ones.
fn Stock.refill(self, edit draft: Layout, at: Size, own: [Size], edit waiting: List<Size>) {
  claim draft.keeps_cart_of(old draft) and has_gained_from(old draft, draft, @pieces)

  waiting = (waiting + own).sorted()
  var best = own.sorted()
  for bans in @bans {
    choice = @fill(draft.rooms[at], bans, waiting)
    if (-choice.size, @cost(choice)) < (-best.size, @cost(best)) { best = choice }
  }

  for position in reverse best { draft.add(@pieces[position], at) }
  remove_all(edit waiting, best)
}

fn Stock.cost(self, choice: [Size]) -> F64 { choice.sum(position => @pieces[position].priority) }

// Takes each of the offered pieces that still fits, and isn't banned.
fn Stock.fill(self, start: Room, bans: u64, offered: [Size]) -> List<Size> {
  var room = start, choice = List<Size>()
  for position in offered {
    if not lanes.fits(room.space, 0, @least_from[position], 0) { break }
    parcel = @pieces[position].parcel
    if (parcel.marks & bans) != 0 { continue }
    room = room.after(parcel) else continue
    choice.push(position)
  }

  choice
}

// Both lists are in order, and all that's in `gone` is in `positions`.
fn remove_all(edit positions: List<Size>, gone: [Size]) {
  var done = 0
  positions.retain(position => {
    is_gone = gone.get(done) == position
    done += Int(is_gone)
    not is_gone
  })
}
