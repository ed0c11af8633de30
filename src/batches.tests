import ./drawings { batch }

test "each side's crops are counted" {
  drawn = batch(5, "abc/.../... de./.../...", "CBA/.../...")
  expect drawn.crop_count(:front) == 5 and drawn.crop_count(:back) == 3
}

test "a known pair is found on the scans of both its crops" {
  drawn = batch(2, "a../.../... b../.../...", "..B/.../... ..A/.../...", "0aA 1b-")
  expect drawn.known_by_scan(:front).map(pairs => pairs.size) == [1, 1]
  expect drawn.known_by_scan(:back).map(pairs => pairs.size) == [0, 1]
}
