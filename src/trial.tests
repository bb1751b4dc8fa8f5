import sim
import tasks
import ./layout { Tote }
import ./puzzles { parcel }

fn one_tote() -> Layout {
  empty = puzzles.room_after(parcel(0))
  Layout(empty, 1, [Tote { number: 0, has_packed: false, base: empty }])
}

// Returns how many pieces were copied, and fails if that panics.
fn copy_back(attempt: Trial, pieces: [Piece]) -> Size {
  tasks.isolated(() => {
    var draft = one_tote()
    attempt.copy_to(edit draft, pieces)
    draft.placed.size
  })
}

test "a trial that has lost a piece, or overfilled a tote, isn't copied" {
  sim.allow_panics(2)
  weight = each(10, 11)
  pieces = List.filled_by(2, id => Piece { id, parcel: parcel(weight) })
  var attempt = Trial(one_tote(), pieces)
  attempt.racks.add(0, Entry(pieces[0], 0))
  expect copy_back(attempt, pieces) fails tasks.StopReport { .. }

  attempt.racks.add(0, Entry(pieces[1], 1))
  if weight == 10 {
    expect copy_back(attempt, pieces) == 2
  } else {
    expect copy_back(attempt, pieces) fails tasks.StopReport { .. }
  }
}
