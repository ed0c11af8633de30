// What the collector tells us about one stack of sheets.
import ./sheets { Scan, Side }

// A card's two crops, by name. A side that wasn't scanned is none.
pub data Card { front: Text?, back: Text? }

pub fn Card.crop(self, side: Side) -> Text? {
  match side {
    :front => @front
    :back => @back
  }
}

pub data StockItem { number: Text, title: Text = "" }

// A card that the collector has identified. `place` is its index in the batch's stock list, if
// that's known too, and `origin` says where it was written down.
pub data KnownPair { place: Size?, card: Card, origin: Text = "" }

// The stock list is in the order of the fronts' first scans. Each side's scans are in the order
// that they were made, and no crop is in two pockets.
pub data Batch {
  name: Text,
  stock: List<StockItem>,
  fronts: List<Scan>,
  backs: List<Scan>,
  known: List<KnownPair> = [],
}

pub fn Batch.scans(self, side: Side) -> [Scan] {
  match side {
    :front => @fronts
    :back => @backs
  }
}

pub fn Batch.crop_count(self, side: Side) -> Int { @scans(side).sum(scan => scan.crops().size) }

// Returns, for each of a side's scans, the known pairs that name one of its crops.
pub fn Batch.known_by_scan(self, side: Side) -> List<List<KnownPair>> {
  var scan_of = Map<Text, Int>()
  for index, scan in @scans(side) {
    for crop in scan.crops() { scan_of[crop] = index }
  }

  var by_scan = List.filled(@scans(side).size, List<KnownPair>())
  for pair in @known {
    crop = pair.card.crop(side) else continue
    index = scan_of.get(crop) else panic("a known pair names crops of its own batch")
    by_scan[index].push(pair)
  }

  by_scan
}

// Says, for each of a side's scans, whether it could be an unused copy of another. Of a sheet's
// scans we use the one that a known pair names, or else the first, so such a copy is in no known
// pair and has the pattern of a scan that comes earlier or is in one.
pub fn Batch.possible_repeats(self, side: Side) -> List<Bool> {
  known = @known_by_scan(side)
  var originals = Set<Int>()
  for index, scan in @scans(side) {
    if not known[index].is_empty() { originals.add(scan.pattern()) }
  }

  var possible = List<Bool>()
  for index, scan in @scans(side) {
    possible.push(known[index].is_empty() and originals.has(scan.pattern()))
    originals.add(scan.pattern())
  }

  possible
}
