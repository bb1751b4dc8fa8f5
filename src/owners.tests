type OneOfSix = Int where 0 <= it < 6

test "owners agree with a plain list" (changes: List<(OneOfSix, OneOfSix?)>) {
  var owners = Owners(6), model = List<Size?>.filled(6, none)
  for (tote, order) in changes {
    owner: Size? = order.map(number => Size(number))
    owners.set(tote, owner)
    model[tote] = owner
    expect List.filled_by(6, number => owners.get(number)) == model

    spare = List<Size>.filled_by(6, number => number).filter(number => model[number] is none)
    expect owners.spare_count == spare.size
    for wanted in 0..=7 {
      expect owners.lowest_spare(wanted) == spare.first_items(wanted)
    }
  }
}

test "a huge cart only takes memory for the totes that are used" {
  var owners = Owners(1 << 56)
  owners.set(1, 7)
  expect owners.lowest_spare(3) == [0, 2, 3]
  expect owners.get(each(-1, 2, 1 << 56)) is none
}
