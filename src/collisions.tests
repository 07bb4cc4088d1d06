import ./sample_logs { call }

fn suffers(together: (Size, Size), clear: (Size, Size)) -> Bool {
  side = Side {
    station: call("A"),
    together: Tally { missed: together.0, chances: together.1 },
    clear: Tally { missed: clear.0, chances: clear.1 },
  }

  side.suffers()
}

test "blame takes enough frames, a real difference, and more than chance" {
  expect suffers((5, 5), (0, 10))
  expect not suffers((4, 4), (0, 1000))
  expect not suffers((1000, 1000), (0, 9))

  expect suffers((100, 1000), (0, 1000))
  expect not suffers((99, 1000), (0, 1000))
  expect suffers((300, 1000), (200, 1000))
  expect suffers((2_000_000, 2_000_000), (0, 2_000_000))

  // The first is exactly 3 standard errors.
  expect suffers((5, 5), (7, 25))
  expect not suffers((4, 5), (7, 25))

  expect suffers((60, 100), (30, 100))
  expect not suffers((6, 10), (3, 10))

  expect not suffers((0, 100), (0, 100))
  expect not suffers((100, 100), (100, 100))
  expect not suffers((0, 100), (100, 100))
}

test "the cause doesn't depend on which station is named first" (one: Grade, other: Grade) {
  expect cause(one, other) == cause(other, one)
}
