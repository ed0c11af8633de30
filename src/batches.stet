// What the collector tells us about one stack of sheets.
import ./sheets { Scan, Side }

// A card's two crops, by name. A side that wasn't scanned is none.
pub data Card { front: Text?, back: Text? }

pub const unscanned = Card { front: none, back: none }

pub fn Card.crop(self, side: Side) -> Text? {
  match side {
    :front => @front
    :back => @back
  }
}

pub data StockItem { number: Text, title: Text = "" }

// A card that the collector has identified. `place` is its index in the batch's stock list, if
// that's known too, and `origin` says where it was written down.
pub data KnownPair { place: Size?, card: Card, origin: Text = "" }

// A point in one side's stack where a scan may belong, just before another. Both are indexes into
// that side's scans. A stack has slots, and only the stock list has places.
pub data Slot { side: Side, scan: Size, before: Size }

// The stock list is in the order of the fronts' first scans. Each side's scans are in the order
// that they were made, except that a rescan stands in for a first scan that's out of the lists. No
// crop is in two pockets.
pub data Batch {
  name: Text,
  stock: List<StockItem>,
  fronts: List<Scan>,
  backs: List<Scan>,
  known: List<KnownPair> = [],
  // Where such a rescan may belong, if not where it is. rescans.stet works these out.
  other_slots: List<Slot> = [],
}

pub fn Batch.scans(self, side: Side) -> [Scan] {
  match side {
    :front => @fronts
    :back => @backs
  }
}

// No crop is in two pockets.
pub spec fn has_distinct_crops(batch: Batch) -> Bool {
  is_distinct(batch.fronts)
    and is_distinct(batch.backs)
    and every front in batch.fronts, back in batch.backs, p in 0..9, q in 0..9 {
      front.pockets[p] is none or front.pockets[p] != back.pockets[q]
    }
}

pub spec fn is_distinct(scans: [Scan]) -> Bool {
  every i in 0..scans.size, j in 0..scans.size, p in 0..9, q in 0..9 {
    scans[i].pockets[p] is none or scans[i].pockets[p] != scans[j].pockets[q] or (i == j and p == q)
  }
}

pub fn Batch.crop_count(self, side: Side) -> Int { @scans(side).sum(scan => scan.crops().size) }

// Returns the known pairs that have a stock number.
pub fn Batch.numbered_pairs(self) -> List<KnownPair> {
  @known.filter(pair => pair.place is not none)
}

// Returns the index of each crop's scan.
pub fn Batch.scan_of_crops(self, side: Side) -> Map<Text, Size> {
  var scan_of = Map<Text, Size>()
  for index, scan in @scans(side) {
    for crop in scan.crops() { scan_of[crop] = index }
  }

  scan_of
}

// Returns, for each of a side's scans, the known pairs that name one of its crops.
pub fn Batch.known_by_scan(self, side: Side) -> List<List<KnownPair>> {
  scan_of = @scan_of_crops(side)
  var by_scan = List.filled(@scans(side).size, List<KnownPair>())
  for pair in @known {
    crop = pair.card.crop(side) else continue
    index = scan_of.get(crop) else panic("a known pair names crops of its own batch")
    by_scan[index].push(pair)
  }

  by_scan
}

// Whether a known pair names one of the scan's crops.
pub spec fn is_named(scan: Scan, side: Side, known: [KnownPair]) -> Bool {
  any pair in known {
    pair.card.crop(side) is some(crop) and scan.pockets.has(crop)
  }
}

// Says, for each of a side's scans, whether one of these pairs names it.
pub fn Batch.named_scans(self, side: Side, pairs: [KnownPair]) -> List<Bool> {
  claim result.size == @scans(side).size
    and every at, scan in @scans(side) { result[at] == is_named(scan, side, pairs) }

  var crops = Set<Text>()
  for at, pair in pairs {
    invariant every crop: Text {
      crops.has(crop) == any each in pairs[..at] { each.card.crop(side) == crop }
    }

    if pair.card.crop(side) is some(crop) { crops.add(crop) }
  }

  @scans(side).map(scan => scan.pockets.any(pocket => pocket is some(crop) and crops.has(crop)))
}
