import system { FakeLog, FakeStdout }

test "the demo refuses one substitute and fits another" {
  var stdout = FakeStdout.new()
  code = with Console = edit stdout, Log = FakeLog.new() { main() }
  expect code == 0
  expect stdout.out.utf8_lossy() == """
    The plan:
      tote 0: water, eggs, chicken
      tote 1: rice, milk, lettuce, potatoes
      tote 2: bleach
      left out: dog food (too_big)
    Packed water in tote 0
    Packed eggs in tote 0
    Can't replace rice with 10 kg rice: no room was found for a substitute
    Replaced rice with 7 kg rice:
      tote 0: water, eggs, chicken
      tote 1: milk, lettuce, potatoes, 7 kg rice
      tote 2: bleach
      left out: dog food (too_big)

    """
}
