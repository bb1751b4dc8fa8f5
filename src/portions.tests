import ./puzzles { empty_rooms, parcel }

test "a tote only holds so many large parcels, whatever their total" {
  (weight, per_tote) = each((11, 1), (10, 2), (7, 2), (6, 3), (3, 6))
  empty = empty_rooms(1)[0]
  expect not rules_out(empty, 100, List.filled(100 * per_tote, parcel(weight)))
  expect rules_out(empty, 100, List.filled(100 * per_tote + 1, parcel(weight)))
}

test "a parcel can take more than one portion" {
  parcels = List.filled(4, parcel(14)) + List.filled(3, parcel(7))
  expect rules_out(empty_rooms(1)[0], 5, parcels) and not rules_out(empty_rooms(1)[0], 6, parcels)
}
