import ../samples { sample, times }

test "a key with no successor doesn't retire" {
  expect schedule([times(0, 0)], sample, 5000) == [times(0, 0)]
  expect schedule([times(0, 0, 5001, 6000)], sample, 5000) == [times(0, 0)]
}

test "each key hands over to the next" {
  expect schedule([times(0, 0), times(500, 700, 900), Times {}], sample, 100)
    == [times(0, 0, 700, 850), times(500, 700, 900, 1050), times(790, 900)]
}

test "postponing one key postpones those after it" {
  line = [times(0, 0, 200, 200), times(200, 200, 210, 210), times(0, 210)]
  expect schedule(line, sample, 100)
    == [times(0, 0, 310, 460), times(200, 310, 311, 461), times(0, 311)]
}
