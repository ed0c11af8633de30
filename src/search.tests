import ./drawings { batch, spelled }

const faultless = Faults { skips: false, repeats: false }
const skips = Faults { skips: true, repeats: false }
const repeats = Faults { skips: false, repeats: true }

// Spells the first and last arrangements, for sheets that were turned sideways and kept in order.
fn ends(drawn: Batch, fronts: Faults, backs: Faults) -> List<Text> {
  turn = Turn { flip: :sideways, order: :same }
  extremes(drawn, turn, Allowed { fronts, backs }).map(found => spelled(found.cards))
}

test "empty pockets have to line up" {
  expect ends(batch(2, "ab./.../...", ".BA/.../..."), faultless, faultless) == ["aA bB", "aA bB"]
  expect ends(batch(2, "ab./.../...", "AB./.../..."), faultless, faultless) == []
}

test "a skipped back could be at either end, until a known pair says where" {
  fronts = "a../.../... b../.../... c../.../..."
  backs = "..X/.../... ..Y/.../..."
  expect ends(batch(3, fronts, backs), faultless, skips) == ["aX bY c-", "a- bX cY"]
  expect ends(batch(3, fronts, backs, "1b-"), faultless, skips) == ["aX b- cY", "aX b- cY"]
  expect ends(batch(3, fronts, backs, "?bY"), faultless, skips) == ["aX bY c-", "aX bY c-"]
}

test "a repeated scan is passed over" {
  drawn = batch(3, "ab./.../... xy./.../... c../.../...", ".BA/.../... ..C/.../...")
  expect ends(drawn, repeats, faultless) == ["aA bB cC", "aA bB cC"]
}

test "a sheet that's missing from both sides leaves a gap" {
  expect ends(batch(3, "a../.../...", "..A/.../...", "?aA"), skips, skips)
    == ["aA -- --", "-- -- aA"]
  expect ends(batch(2, "a../.../...", "..A/.../...", "?aA 0--"), skips, skips) == ["-- aA", "-- aA"]
}
