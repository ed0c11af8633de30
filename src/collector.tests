// Acts out a careless collector, so that tests know the truth behind a batch. It shares no geometry
// with the program.
import random
import ./batches { Batch, Card, KnownPair, StockItem }
import ./deduction { Caution, Verdict }
import ./sheets { Scan, ScanNumber }

// A few patterns, so that sheets are often alike, and often look the same when they're turned.
const patterns: List<Text> = [
  "xxxxxxxxx", "xxxxxxxxx", "xxxxx....", "xx.......", "x........", "..x......", "x.x......",
  "....x....", "x.....x..",
]

pub type Care = careful | skips | repeats | skips_and_repeats

pub data Session { batch: Batch, truth: List<Card> }

// A crop is named after its side and its card's place. A repeat's name has a + on the end.
pub fn scan_batch(seed: u64, sheet_count: Size, fronts_care: Care, backs_care: Care) -> Session {
  var rng = random.new(seed)
  is_sideways = rng.below(2) == 0
  var truth = List<Card>(), fronts = List<[Text?; 9]>(), backs = List<[Text?; 9]>()
  for _ in 0..sheet_count {
    has_front = not slips(edit rng, fronts_care is :skips | :skips_and_repeats)
    has_back = not slips(edit rng, backs_care is :skips | :skips_and_repeats)
    turned = if is_sideways { [2, 1, 0, 5, 4, 3, 8, 7, 6] } else { [6, 7, 8, 3, 4, 5, 0, 1, 2] }
    var front: [Text?; 9] = [none; 9], back: [Text?; 9] = [none; 9]
    for pocket, mark in patterns[rng.below(patterns.size)].bytes {
      if mark == '.' { continue }
      if has_front { front[pocket] = "f{truth.size}" }
      if has_back { back[turned[pocket]] = "b{truth.size}" }
      truth.push(Card { front: front[pocket], back: back[turned[pocket]] })
    }

    if has_front { fronts.push(front) }
    if has_back { backs.push(back) }
  }

  if rng.below(2) == 0 { backs.reverse() }
  batch = Batch {
    name: "box",
    stock: List.filled_by(truth.size, place => StockItem { number: "S{place}" }),
    fronts: numbered(with_repeats(edit rng, fronts, fronts_care)),
    backs: numbered(with_repeats(edit rng, backs, backs_care)),
  }

  Session { batch, truth }
}

// Writes down the truth about one card.
pub fn Session.identify(edit self, place: Size) {
  @batch.known.push(KnownPair { place, card: @truth[place], origin: "card {place}" })
}

// Answers each of the batch's questions truthfully, until it has none. No card is asked about
// twice.
pub fn Session.answer_questions(edit self, caution: Caution) -> Verdict {
  loop {
    verdict = deduction.deduce(@batch, caution).verdict
    :waiting(question) = verdict else return verdict
    expect not @batch.known.any(pair => pair.place == question.place)
    @identify(question.place)
  }
}

// Takes some repeats for the better pictures, and names each in a pair, with or without its stock
// number. They become the truth for all of their sheets' cards.
pub fn Session.prefer_rescans(edit self, seed: u64) {
  var rng = random.new(seed), to_name = List<Size>()
  for scan in @batch.fronts + @batch.backs {
    crops = scan.pockets.filter_map(crop => crop)
    if not crops[0].ends_with("+") or rng.below(3) == 0 { continue }
    for crop in crops {
      edit card = @truth[place_of(crop)]
      if crop.starts_with("f") { card.front = crop } else { card.back = crop }
    }

    to_name.push(place_of(crops[rng.below(crops.size)]))
  }

  for at in to_name {
    place: Size? = if rng.below(4) == 0 { none } else { at }
    @batch.known.push(KnownPair { place, card: @truth[at], origin: "rescan of {at}" })
  }
}

// Pairs a card's two pictures without its stock number, from whichever scans come to hand.
pub fn Session.pair_by_eye(edit self, edit rng: random.Rng) {
  at = rng.below(@truth.size)
  card = Card {
    front: any_picture_of(at, @batch.fronts, edit rng),
    back: any_picture_of(at, @batch.backs, edit rng),
  }

  if card != batches.unscanned { @batch.known.push(KnownPair { place: none, card }) }
}

fn any_picture_of(place: Size, scans: [Scan], edit rng: random.Rng) -> Text? {
  crops = scans.flat_map(scan => scan.crops()).filter(crop => place_of(crop) == place)
  if crops.is_empty() { none } else { crops[rng.below(crops.size)] }
}

// Whether a card has another place's picture.
pub fn is_misplaced(card: Card, place: Size) -> Bool {
  [card.front, card.back].any(picture => picture is some(crop) and place_of(crop) != place)
}

// This works for a stock number too.
pub fn place_of(crop: Str) -> Size {
  Size(crop[1..].trim_suffix("+").to_int() else panic("a crop is named after its place"))
}

fn slips(edit rng: random.Rng, is_prone: Bool) -> Bool { is_prone and rng.below(4) == 0 }

// A sheet may be scanned again at any later time.
fn with_repeats(edit rng: random.Rng, scans: [[Text?; 9]], care: Care) -> List<[Text?; 9]> {
  var all = copy scans
  for at in reverse 0..scans.size {
    if not slips(edit rng, care is :repeats | :skips_and_repeats) { continue }
    var again = copy scans[at]
    for pocket in 0..9 { again[pocket] = scans[at][pocket].map(crop => "{crop}+") }
    all.insert(at + 1 + rng.below(all.size - at), again)
  }

  all
}

fn numbered(scans: [[Text?; 9]]) -> List<Scan> {
  List.filled_by(scans.size, at => Scan {
    number: ScanNumber.units(1000 * (at + 1)),
    pockets: scans[at],
  })
}
