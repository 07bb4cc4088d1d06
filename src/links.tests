import ./callsigns

const ann = callsigns.parse("K1ANN") else panic("it's a callsign")
const bob = callsigns.parse("K1BOB") else panic("it's a callsign")

test "a link is graded on its frames in the clear" {
  (receptions, chances, missed, expected) = each(
    (0, 9, 9, Grade.unknown),
    (0, 10, 10, Grade.deaf),
    (1, 9, 9, Grade.unrated),
    (1, 10, 10, Grade.weak),
    (75, 100, 25, Grade.weak),
    (76, 100, 24, Grade.good),
  )
  link = Link {
    sender: ann,
    receiver: bob,
    receptions,
    clear: Tally { chances, missed },
    overlapped: Tally { chances: 500, missed: 500 },
  }

  expect link.grade() == expected
}

test "one stray in twenty puts a link in dispute" {
  link = Link {
    sender: ann,
    receiver: bob,
    receptions: 90,
    strays: 1,
    clear: Tally { chances: 20 },
  }

  expect Link { ..link, matched: 19 }.grade() == :disputed
  expect Link { ..link, matched: 20 }.grade() == :good
}
