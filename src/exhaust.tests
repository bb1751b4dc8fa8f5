import random
import ./puzzles { empty_rooms, parcel, room_after }

fn is_ruled_out(rooms: [Room], parcels: [Parcel], limit: Int = 1_000_000) -> Bool {
  var budget = limit
  rules_out(rooms, parcels, edit budget)
}

test "a room that nothing fills exactly wastes too much" {
  rooms = [room_after(parcel(11)), room_after(parcel(9))]
  expect is_ruled_out(rooms, [2, 4, 6, 8].map(weight => parcel(weight)))
  expect not is_ruled_out(rooms, [2, 4, 7, 7].map(weight => parcel(weight)))
}

test "a few large parcels are ruled out among many small ones" {
  small = List.filled(100, parcel(0))
  expect is_ruled_out(empty_rooms(3), small + List.filled(4, parcel(11)))
  expect not is_ruled_out(empty_rooms(each(4, 64, 65)), small + List.filled(4, parcel(11)))
}

test "a small puzzle is ruled out exactly when it can't fit" (seed: u32) {
  (rooms, parcels) = puzzles.draw(seed)
  expect is_ruled_out(rooms, parcels) == not puzzles.can_fit(rooms, parcels)
}

test "nothing is ruled out because the budget ran out" (seed: u32, limit: u8) {
  (rooms, parcels) = puzzles.draw(seed)
  if is_ruled_out(rooms, parcels, limit) { expect not puzzles.can_fit(rooms, parcels) }
}

test "a large puzzle that can be solved isn't ruled out" (seed: u32) {
  var rng = random.new(seed)
  for _ in 0..30 {
    (rooms, parcels) = puzzles.draw_solvable(edit rng)

    // Looking for forced moves takes the first part of the budget.
    expect not is_ruled_out(rooms, parcels, 3 * rooms.size * parcels.size + 30_000)
  }
}
