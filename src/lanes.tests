expect join(1, 2, 3, max_count) == 0x7fff_0003_0002_0001
expect split(space_for(join(1, 2, 3, max_count))) == [1, 2, 3, max_count]

test "an exact fit leaves only the guards" (a: Count, b: Count, c: Count, d: Count) {
  sizes = join(a, b, c, d)
  expect shortfall(space_for(sizes) -% sizes) == 0
  expect subtract(space_for(sizes), sizes) == guards
}

test "a lane that runs short doesn't borrow from its empty neighbor" {
  lane = each(0..4)
  sizes = u64(each(1, max_count)) << (16 * lane)
  expect shortfall(space_for(0) -% sizes) == u64(0x8000) << (16 * lane)
}
