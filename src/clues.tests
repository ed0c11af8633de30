import ./drawings { batch }
import ./stacks { Faults, Turn }

// There are two like sheets and a third, whose backs were scanned in reverse order.
fn clues_of(known: Str) -> Clues? {
  drawn =
    batch(6, "ab./.../... cd./.../... e../.../...", "..E/.../... .DC/.../... .BA/.../...", known)
  faults = Faults { skips: true, repeats: true }
  turn = Turn { flip: :sideways, order: :reversed }
  gather(drawn, stacks.of_fronts(drawn, faults), stacks.of_backs(drawn, turn, faults))
}

test "the pairs on one sheet make one pin, and pins are in the stock list's order" {
  found = clues_of("5-- 3dD 2cC ?cC 1b- 4--") else panic("they fit")
  expect found.loose == []
  expect found.pins == [
    Pin { named: Step { front: 0, back: none }, start: 0, end: 2 },
    Pin { named: Step { front: 1, back: 1 }, start: 2, end: 4 },
    Pin { named: stacks.no_layers, start: 4, end: 5 },
    Pin { named: stacks.no_layers, start: 5, end: 6 },
  ]

  expect [0, 1, 2, 6].map(place => found.pins_before(Size(place))) == [0, 0, 1, 4]
}

test "a sheet is loose if none of its pairs has a stock number" {
  found = clues_of("?aC ?bD") else panic("they fit")
  expect found.pins == [] and found.loose == [Step { front: 0, back: 1 }]
  expect found.sheet_with(:back, 1) == found.loose[0]
    and found.sheet_with(:front, 0) == found.loose[0]
}

test "a pair's pockets have to line up" { expect clues_of(each("0aB", "?aB", "?aE")) is none }

test "a sheet can't have two scans of one side" {
  expect clues_of(each("0aA 1bD", "0aA 1dB", "0aA ?bD", "?aA ?b-", "0aA 1dD")) is none
}

test "a sheet has one place in the stock list, to itself" {
  expect clues_of(each("0aA 3bB", "0aA 1cC", "0aA 1--", "0bB", "5aA")) is none
}
