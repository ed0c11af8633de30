import ./drawings { batch }
import ./listings { Ledger }

fn report(drawn: Batch) -> List<Text> {
  for_terminal(plans.make([drawn], Ledger(), :trust_counts).outcomes)
    .lines()
    .map(line => Text(line.trim()))
}

test "a settled batch says how it was turned, and lists its cards" {
  expect report(batch(3, "ab./.../... c../.../...", ".../.../C.. .../.../AB.")) == [
    "Batch box: 3 ready",
    "It has 3 stock numbers, 3 fronts and 3 backs.",
    "The sheets were turned top to bottom.",
    "The backs were scanned in reverse order.",
    "S0: a + A",
    "S1: b + B",
    "S2: c + C",
  ]
}

test "each kind of skip is named, and what makes no difference isn't" {
  drawn = batch(7, "a../.../... bc./.../...", "..A/.../... .../.D./...", "1aA 2b- 4-D")
  expect report(drawn) == [
    "Batch box: 1 ready, 6 missing a picture",
    "It has 7 stock numbers, 3 fronts and 2 backs.",
    "The sheets were turned left to right.",
    "The backs were scanned in the same order.",
    "Skipped: both sides of S0.",
    "Skipped: the back of the sheet with S2 to S3 (front scan 2).",
    "Skipped: the front of the sheet with S4 (back scan 2).",
    "Skipped: both sides of S5 to S6.",
    "S1: a + A",
  ]

  expect report(batch(1, ".../.a./...", ".../.A./...")).size == 3
}

test "repeats, and sheets that could be repeats, are named" {
  expect report(batch(1, "a../.../...", "..A/.../... ..X/.../..."))
    .has("Repeated: back scan 2, which isn't used.")
  alike = batch(2, "a../.../... b../.../...", "..A/.../... ..B/.../...", "0aA")
  expect report(alike).has("Taken on trust: the sheets starting at S1.")
}

test "a waiting batch says which card to find, with no control characters" {
  var drawn = batch(9, "abc/def/ghi", "CBA/FED/IHG")
  drawn.stock[5].title = "Ace\u{1b}\n"
  lines = report(drawn)
  expect lines.size == 4 and lines[0] == "Batch box: waiting for a known pair"
  expect lines[2].starts_with("Find S5 (Ace") and not lines[2].contains("\u{1b}")
  expect lines[3] == "Some that would fit: f + F, f + D."
}

test "a batch that can't be arranged says what to check" {
  expect report(batch(1, "a../.../...", ".A./.../...", "0aA"))[0]
    == "Batch box: no arrangement fits"
  expect report(batch(2, "ab./.../...", ".BA/.../...", "0aB")).last()
    == "Check 0aB, which contradicts the scans or an earlier pair."
}

test "a skip or a repeat is reported while the batch still waits" {
  lines = report(batch(2, "a../.../... b../.../... c../.../...", "..A/.../..."))
  expect lines[..4] == [
    "Batch box: waiting for a known pair",
    "It has 2 stock numbers, 3 fronts and 1 back.",
    "There are too many fronts, so a sheet was repeated.",
    "There are too few backs, so a sheet was skipped.",
  ]
}
