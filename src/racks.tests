import ./layout { Tote }
import ./puzzles { parcel }

// Each tote is full, with pieces of these priorities that are all the same size.
fn full_racks(priorities: [List<F64>]) -> Racks {
  empty = puzzles.room_after(parcel(0))
  totes = List.filled_by(priorities.size, number => Tote { number, has_packed: false, base: empty })
  var draft = Layout(empty, totes.size, totes)
  for at, held in priorities {
    for priority in held {
      draft.add(Piece { id: 0, parcel: parcel(20 / held.size), priority }, at)
    }
  }

  Racks(draft)
}

fn weighing(weight: Size) -> Entry {
  Entry(Piece { id: 0, parcel: parcel(weight), priority: 1.0 }, 0)
}

test "priorities that differ in their last bit are told apart, in one rack or two" {
  cheaper = each(1, 8)
  var priorities = List<List<F64>>.filled(9, [2.0])
  priorities[0] = [1.0 + F64.epsilon()]
  priorities[cheaper] = [1.0]
  var all = full_racks(priorities)
  expect all.survey(weighing(5)).slot == 0 and all.cheapest(weighing(5)) == cheaper
}

test "two pieces that cost nothing tie with one that costs nothing" {
  var all = full_racks([[0.0, 0.0], [0.0]])
  expect all.survey(weighing(20)).slot == 0
  expect all.first_fit(weighing(20)) is none and all.cheapest(weighing(20)) == 0
}

test "a rack that grows leaves the next one as it was" {
  var all = full_racks(List<List<F64>>.filled(9, [2.0]))
  before = all.entry(8, 0)
  for _ in 0..5 { all.add(0, weighing(0)) }
  expect all.count(0) == 6 and all.entry(0, 5).priority() == 2.0 and all.entry(8, 0) == before
}

test "a quote for several pieces is never too high" (a: u32, b: u32) {
  (high, low) = (F64(max(a, b)) / 1_000.0, F64(min(a, b)) / 1_000.0)
  expect F64.from_bits(under_sum(high.bits(), low.bits())) <= high + low
}
