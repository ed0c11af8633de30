import ./batches { Slot }
import ./drawings { batch }
import ./stacks { Turn }

const fronts = "ab./.../... c../.../..."
const backs = ".BA/.../... ..C/.../..."

// Each word is a card's front and back, as in a known pair.
fn cards(spelling: Str) -> List<Card> { batch(0, "", "", spelling).known.map(pair => pair.card) }

fn sheet(front: Size?, back: Size?, start: Size, size: Size) -> Sheet {
  Sheet { front, back, first_front: front, first_back: back, start, size }
}

fn arranged(spelling: Str, laid: [Sheet], flip: Flip = :sideways) -> Arrangement {
  Arrangement { turn: Turn { flip, order: :same }, cards: cards(spelling), sheets: laid }
}

fn both_sheets() -> List<Sheet> { [sheet(0, 0, 0, 2), sheet(1, 1, 2, 1)] }

test "an arrangement has to keep every known pair" {
  right = arranged("aA bB cC", both_sheets())
  expect passes(batch(3, fronts, backs, each("", "0aA 2cC", "?bB")), right)
  expect not passes(batch(3, fronts, backs, each("1aA", "0aA 1bA", "?aB", "2c-", "3cC")), right)
}

test "each card has to come from its own pocket, and the one behind it" {
  drawn = batch(3, fronts, backs)
  wrong = each("aB bA cC", "bB aA cC", "aA bB c-", "aA bB cA", "aA bB", "aA bB cC --")
  expect not passes(drawn, arranged(wrong, both_sheets()))
  expect not passes(drawn, arranged("aA bB cC", both_sheets(), :end_over_end))
}

test "a sheet's two scans have to line up" {
  drawn = batch(2, "ab./.../...", "..A/.../...")
  expect not passes(drawn, arranged("aA b-", [sheet(0, 0, 0, 2)]))
  expect not passes(drawn, arranged("a- b-", [sheet(0, 7, 0, 2)]))
}

test "skips are allowed, but only a sheet's cards have pictures" {
  drawn = batch(4, fronts, "..C/.../...")
  laid = [sheet(0, none, 0, 2), sheet(1, 0, 3, 1)]
  expect passes(drawn, arranged("a- b- -- cC", laid))
  expect not passes(drawn, arranged("a- b- -C cC", laid))
  expect not passes(drawn, arranged("a- b- -- cC", laid[..1]))
  expect not passes(drawn, arranged("a- b- -- cC", [laid[0], laid[0], laid[1]]))
}

// Sheets of one card each, which look alike.
const two_fronts = "a../.../... b../.../..."
const three_backs = "..A/.../... ..B/.../... ..X/.../..."

test "the sheets have to be in the order that they were scanned" {
  drawn = batch(2, two_fronts, "..A/.../... ..B/.../...")
  expect not passes(drawn, arranged("bA aB", [sheet(1, 0, 0, 1), sheet(0, 1, 1, 1)]))
  var crossed = arranged("aB bA", [sheet(0, 1, 0, 1), sheet(1, 0, 1, 1)])
  expect not passes(drawn, crossed)
  crossed.turn.order = :reversed
  expect passes(drawn, crossed)
}

test "only a scan that's like an earlier one can be left out" {
  drawn = batch(2, two_fronts, three_backs)
  expect passes(drawn, arranged("aA bX", [sheet(0, 0, 0, 1), sheet(1, 2, 1, 1)]))
  expect not passes(drawn, arranged("aB bX", [sheet(0, 1, 0, 1), sheet(1, 2, 1, 1)]))
  expect not passes(batch(2, fronts, backs), arranged("aA bB", [sheet(0, 0, 0, 2)]))
}

test "a rescan is only used if a pair names it, and only by one sheet" {
  rescanned = Sheet { ..sheet(0, 2, 0, 1), first_back: 0 }
  found = arranged("aX bB", [rescanned, sheet(1, 1, 1, 1)])
  expect passes(batch(2, two_fronts, three_backs, "0aX"), found)
  expect not passes(batch(2, two_fronts, three_backs), found)
  twice = arranged("aX bX", [rescanned, sheet(1, 2, 1, 1)])
  expect not passes(batch(2, two_fronts, three_backs, "0aX"), twice)
}

const three_fronts = "a../.../... b../.../... c../.../..."

// Gives the three fronts these backs. Each other slot has a back scan, and one that it may be
// before.
fn passes_with_slots(
  used: [Size],
  other_slots: [(Size, Size)],
  known: Str = "",
  order: sheets.Order = :same,
) -> Bool {
  var drawn = batch(3, three_fronts, three_backs, known)
  drawn.other_slots = other_slots.map(((scan, before)) => Slot { side: :back, scan, before })
  spelling = List.filled_by(3, at => "{"abc"[at..at + 1]}{drawn.backs[used[at]].crops()[0]}")
  laid = List.filled_by(3, at => sheet(at, used[at], at, 1))
  var found = arranged(spelling.join(" "), laid)
  found.turn.order = order
  passes(drawn, found)
}

test "a rescan with several slots has to lie in one of them" {
  expect passes_with_slots([0, 1, 2], [(2, 1)]) and passes_with_slots([0, 2, 1], [(2, 1)])
  expect not passes_with_slots([2, 0, 1], [(2, 1)])
  expect passes_with_slots([2, 0, 1], [(2, 0)]) and not passes_with_slots([0, 2, 1], [(2, 0)])
}

test "its slots are reversed along with the backs" {
  expect passes_with_slots([2, 1, 0], [(2, 1)], order: :reversed)
  expect passes_with_slots([1, 2, 0], [(2, 1)], order: :reversed)
  expect not passes_with_slots([1, 0, 2], [(2, 1)], order: :reversed)
}

test "two such rescans have to be in an order that their slots allow" {
  expect passes_with_slots([2, 1, 0], [(1, 0), (2, 0)])
  expect not passes_with_slots([0, 2, 1], [(1, 0), (2, 0)])
}

test "it may lie elsewhere just if a pair with a stock number names it" {
  expect passes_with_slots([2, 0, 1], [(2, 1)], "0aX")
  expect not passes_with_slots([2, 0, 1], [(2, 1)], each("?aX", "1bA"))
}
