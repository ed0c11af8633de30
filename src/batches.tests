import ./drawings { batch }

test "each side's crops are counted" {
  drawn = batch(5, "abc/.../... de./.../...", "CBA/.../...")
  expect drawn.crop_count(:front) == 5 and drawn.crop_count(:back) == 3
}

test "a known pair is found on the scans of both its crops" {
  drawn = batch(2, "a../.../... b../.../...", "..B/.../... ..A/.../...", "0aA 1b-")
  expect drawn.known_by_scan(:front).map(pairs => pairs.size) == [1, 1]
  expect drawn.known_by_scan(:back).map(pairs => pairs.size) == [0, 1]
}

test "only a later scan with the same pockets filled can be a repeat" {
  drawn = batch(5, "ab./.../... c../.../... de./.../...", "")
  expect drawn.possible_repeats(:front) == [false, false, true]
}

test "a known pair chooses which scan of a sheet is used" {
  fronts = "ab./.../... cd./.../..."
  expect batch(2, fronts, "", "0c-").possible_repeats(:front) == [true, false]
  expect batch(4, fronts, "", "0a- 2c-").possible_repeats(:front) == [false, false]
}
