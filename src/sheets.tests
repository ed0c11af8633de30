// Draws a scan as nine characters in reading order: a letter names a crop, and a dot is a gap.
fn drawn(picture: Str) -> Scan {
  var scan = Scan { number: 1, pockets: [none; 9] }
  for pocket, letter in picture.char_list() {
    if letter != '.' { scan.pockets[pocket] = "{letter}" }
  }

  scan
}

test "turning a sheet mirrors its pockets" {
  expect drawn("abcde.g..").seen_from_front(:sideways) == drawn("cba.ed..g")
  expect drawn("abcde.g..").seen_from_front(:end_over_end) == drawn("g..de.abc")
}

test "crops come in reading order" { expect drawn(".b.a....c").crops() == ["b", "a", "c"] }

test "patterns are equal just when the same pockets are filled" (a: Scan, b: Scan) {
  is_same = every pocket in 0..9 { (a.pockets[pocket] is none) == (b.pockets[pocket] is none) }
  expect (a.pattern() == b.pattern()) == is_same
}

test "a label has no needless zeros" {
  expect Scan { ..drawn("a"), number: 10 }.label() == "10"
  expect Scan { ..drawn("a"), number: 2.5 }.label() == "2.5"
}
