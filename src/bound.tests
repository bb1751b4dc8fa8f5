import random
import ./puzzles { empty_rooms, parcel, room_after }

fn is_ruled_out(rooms: [Room], parcels: [Parcel]) -> Bool {
  var budget = 100_000
  rules_out(rooms, parcels, edit budget)
}

fn food(weight: Size) -> Parcel { parcel(weight, kinds: 1) }
fn bleach(weight: Size) -> Parcel { parcel(weight, avoids: 1) }

test "the room in the bleach's tote is no use to the food" {
  parcels = List.filled(58, food(10)) + [food(1), bleach(1)]
  expect is_ruled_out(empty_rooms(30), parcels)
  expect not is_ruled_out(empty_rooms(31), parcels)
}

test "three goods that all clash need three totes" {
  parcels = [bleach(1), parcel(1, kinds: 3), parcel(1, kinds: 1, avoids: 2)]
  expect is_ruled_out(empty_rooms(2), parcels)
  expect not is_ruled_out(empty_rooms(3), parcels)
}

test "what's packed decides a tote's mix" {
  rooms = [room_after(food(5)), room_after(bleach(1))]
  expect is_ruled_out(rooms, [food(8), food(8)])
  expect not is_ruled_out(rooms, [food(8), food(7)])
}

test "too many classes or mixes rule nothing out" {
  kinds = each(4, 16)
  parcels = List.filled_by(40, n => parcel(1, kinds: (u32(n) << 16) | (1 << (n % kinds))))
    + List.filled_by(kinds, n => parcel(1, avoids: 1 << n))
  expect not is_ruled_out(empty_rooms(3), parcels.reversed())
}

test "nothing that can fit is ruled out, whatever the budget" (seed: u32, limit: u8) {
  (rooms, parcels) = puzzles.draw(seed)
  var budget = Int(limit)
  if rules_out(rooms, parcels, edit budget) or is_ruled_out(rooms, parcels) {
    expect not puzzles.can_fit(rooms, parcels)
  }
}

test "too many undecided totes rule nothing out" {
  expect not is_ruled_out(empty_rooms(max_undecided + 1), [food(1), bleach(1)])
}

test "a large puzzle that can be solved isn't ruled out" (seed: u32) {
  var rng = random.new(seed)
  for _ in 0..30 {
    (rooms, parcels) = puzzles.draw_solvable(edit rng)
    expect not is_ruled_out(rooms, parcels)
  }
}
