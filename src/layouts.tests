import random
import ./boxes { Image }

fn cut(scan: Int, x: Int, y: Int, width: Int = 750, height: Int = 1050) -> CropBox {
  image = Image { batch: "box", side: :front, scan: ScanNumber.units(scan * 1000) }
  CropBox { crop: "", image, x, y, width, height }
}

// A guide with a card in pockets 0, 4 and 8.
fn diagonal(scan: Int, x: Int, y: Int) -> List<CropBox> {
  List.filled_by(3, line => cut(scan, x + 800 * line, y + 1100 * line))
}

fn pockets(cuts: [CropBox]) -> List<Pocket?> {
  layout = Layout(cuts)
  cuts.map(box => layout.pocket_of(box))
}

test "a guide is placed by itself, wherever it lay" {
  expect pockets(diagonal(1, 0, 0) + diagonal(2, 800, 1100)) == [0, 4, 8, 0, 4, 8]
}

test "a gap of half the usual size starts a new line" {
  expect pockets([cut(1, 0, 0), cut(1, 375, 525), cut(1, 750, 1050)]) == [0, 4, 8]
  expect pockets([cut(1, 0, 0), each(cut(1, 376, 525), cut(1, 375, 524)), cut(1, 750, 1050)])
    == [none, none, none]
}

fn pocket_beside_guide(box: CropBox) -> Pocket? { pockets([box] + diagonal(1, 60, 50))[0] }

test pocket_beside_guide {
  cut(2, 434, 50)      => 0
  cut(2, 434, 50, 751) => 0
  cut(2, 435, 50)      => none
  cut(2, 485, 50)      => none
  cut(2, 486, 50)      => 1
  cut(2, 1660, 574)    => 2
  cut(2, 1660, 575)    => none
  cut(2, 60, 2774)     => 6
}

test "a box isn't placed if there's no guide, or the guides disagree" {
  expect pockets([cut(1, 0, 0)]) == [none]
  expect pockets([cut(3, 800, 0)] + diagonal(1, 0, 0) + diagonal(2, 800, 0))[0] is none
}

test "a card is from half to one and a half times the lower median, and has an area" {
  layout =
    Layout([cut(1, 0, 0, 900, 1), cut(1, 0, 0, 1, 9000), cut(1, 0, 0, 800, 1100), cut(1, 0, 0)])
  expect layout.is_card_sized(cut(1, 0, 0, each(375, 1125), each(525, 1575)))
  expect not layout.is_card_sized(cut(1, 0, 0, width: each(374, 1126)))
  expect not layout.is_card_sized(cut(1, 0, 0, height: each(524, 1576)))
  flat = cut(1, 0, 0, 0, 0)
  expect not Layout([flat]).is_card_sized(flat)
}

// A slow model of the rules under "Importing" in NOTES.md, which shares no code with the program. A
// span is a box's centre and size along one axis.
data Span { middle: F64, size: Int }

fn span_of(box: CropBox, is_across: Bool) -> Span {
  (start, size) = if is_across { (box.x, box.width) } else { (box.y, box.height) }
  Span { middle: F64(start) + F64(size) / 2.0, size }
}

fn half_usual(cuts: [CropBox], is_across: Bool) -> F64 {
  sizes = cuts.map(box => span_of(box, is_across).size).sorted()
  F64(if sizes.size % 2 == 1 { sizes[sizes.size / 2] } else { sizes[sizes.size / 2 - 1] }) / 2.0
}

// Returns the box's line in its own scan, and how many lines that has.
fn own_line(cuts: [CropBox], box: CropBox, is_across: Bool) -> (Int, Int) {
  middles = cuts
    .filter(other => other.image == box.image)
    .map(other => span_of(other, is_across).middle)
    .sorted_by(middle => middle)
  var line = 0, count = 1
  for at in 1..middles.size {
    if middles[at] - middles[at - 1] < half_usual(cuts, is_across) { continue }
    count += 1
    if middles[at] <= span_of(box, is_across).middle { line += 1 }
  }

  (line, count)
}

fn is_on_guide(cuts: [CropBox], box: CropBox) -> Bool {
  own_line(cuts, box, true).1 == 3 and own_line(cuts, box, false).1 == 3
}

fn model_line(cuts: [CropBox], box: CropBox, is_across: Bool) -> Int? {
  if is_on_guide(cuts, box) { return own_line(cuts, box, is_across).0 }
  lines = cuts
    .filter(other => {
      distance = (span_of(other, is_across).middle - span_of(box, is_across).middle).abs()
      distance < half_usual(cuts, is_across) and is_on_guide(cuts, other)
    })
    .map(other => own_line(cuts, other, is_across).0)
  if lines.all(line => line == lines[0]) { lines.first() } else { none }
}

fn model_pocket(cuts: [CropBox], box: CropBox) -> Int? {
  (try model_line(cuts, box, false)) * 3 + (try model_line(cuts, box, true))
}

// The boxes are tiny, so that many distances are just on a limit.
test "any boxes are placed as the slow model places them" {
  set_time_limit(120s)
  var by_guides = 0, unplaced = 0
  for seed in 0..1500 {
    var rng = random.new(u64(seed)), cuts = List<CropBox>()
    for _ in 0..1 + seed % 14 {
      cuts.push(cut(rng.below(3), rng.below(9), rng.below(12), 2 + rng.below(4), 3 + rng.below(5)))
    }

    for at, pocket in pockets(cuts) {
      expect pocket.map(found => Int(found)) == model_pocket(cuts, cuts[at])
      if pocket is none { unplaced += 1 } else if not is_on_guide(cuts, cuts[at]) { by_guides += 1 }
    }
  }

  expect by_guides > 300 and unplaced > 300
}

test "cards on sheets that lay within half a card of each other never get a wrong pocket" {
  var placed = 0
  for seed in 0..3000 {
    var rng = random.new(u64(seed)), cuts = List<CropBox>(), truth = List<Pocket>()
    (width, height) = (1 + rng.below(12), 1 + rng.below(16))
    (across, down) = (width + rng.below(3), height + rng.below(3))
    for scan in 0..1 + seed % 6 {
      (left, top) = (rng.below(width / 2 + 1), rng.below(height / 2 + 1))
      fullness = 1 + rng.below(9)
      for pocket in 0..9 {
        if rng.below(9) >= fullness { continue }
        cuts.push(cut(scan, left + pocket % 3 * across, top + pocket / 3 * down, width, height))
        truth.push(pocket)
      }
    }

    if cuts.is_empty() { continue }
    for at, pocket in pockets(cuts) {
      expect pocket is none or pocket == truth[at]
      if pocket is not none { placed += 1 }
    }
  }

  expect placed > 40_000
}
