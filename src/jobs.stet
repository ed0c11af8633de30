// Turns the collector's three lists into batches, and refuses lists that contradict themselves.
import csv
import unicode
import ./batches { Batch, Card, KnownPair, StockItem }
import ./listings { Ledger, Listing }
import ./names
import ./rescans { SeenStack }
import ./sheets { Scan, ScanNumber, Side }
import ./tables { Mistake }

pub const stock_file = "stock.csv"
pub const crops_file = "crops.csv"
pub const pairs_file = "pairs.csv"

type RowOrColumn = Int where 1 <= it <= 3, "has to be 1, 2 or 3"

data StockRow { stock: Text, batch: Text, title: Text = "" }

pub data CropRow {
  crop: Text,
  batch: Text,
  side: Side,
  scan: ScanNumber,
  row: RowOrColumn,
  column: RowOrColumn,
}

data PairRow { stock: Text, front: Text, back: Text }

StockRow is csv.Csv
CropRow is csv.Csv
PairRow is csv.Csv

// The names in the lists, in order, whether or not the lists agree with each other.
pub data Listed { stock: Set<Text>, crops: Set<Text>, pairs: List<ListedPair> }
pub data ListedPair { has_stock_number: Bool, crops: List<Text> }

pub fn listed(stock: Str, crops: Str, pairs: Str) -> Listed {
  Listed {
    stock: Set.of(stock_rows(stock).map(row => Text(row.cells.stock))),
    crops: Set.of(tables.read<CropRow>(crops_file, crops).map(row => Text(row.cells.crop))),
    pairs: tables.read<PairRow>(pairs_file, pairs).map(row => ListedPair {
      has_stock_number: not row.cells.stock.is_empty(),
      crops: [row.cells.front, row.cells.back].filter_map(cell => crop_or_none(cell)),
    }),
  }
}

// Whether the lists have any of a filed card's three names.
pub fn Listed.has(self, listing: Listing) -> Bool {
  @stock.has(listing.stock) or @crops.has(listing.front) or @crops.has(listing.back)
}

fn stock_rows(text: Str) -> List<tables.Row<StockRow>> {
  tables.read<StockRow>(stock_file, text, optional: ["title"])
}

// Each `batch` is an index into the job's batches.
data StockEntry { batch: Size, place: Size }
data CropEntry { batch: Size, side: Side }

pub type Job {
  pub readonly batches: List<Batch> = [],
  batch_index: Map<Text, Size> = Map(),
  stock: Map<Text, StockEntry> = Map(),
  crops: Map<Text, CropEntry> = Map(),
}

pub fn read(stock: Str, crops: Str) -> Job {
  var job = Job {}
  job.add_stock(stock)
  job.add_crops(crops)
  job
}

fn Job.add_stock(edit self, text: Str) {
  var seen = Map<Text, Text>()
  for row in stock_rows(text) {
    number = row.cells.stock
    if not names.is_stock_number(number) {
      fail Mistake { origin: row.origin, message: "\"{number}\" can't be the name of a folder" }
    }

    refuse_duplicate(edit seen, number, row.origin)
    if row.cells.batch.is_empty() {
      fail Mistake { origin: row.origin, message: "it has no batch" }
    }

    if not @batch_index.has(row.cells.batch) {
      @batch_index[row.cells.batch] = @batches.size
      @batches.push(Batch { name: row.cells.batch, stock: [], fronts: [], backs: [] })
    }

    batch = @batch_index[row.cells.batch]
    @stock[number] = StockEntry { batch, place: @batches[batch].stock.size }
    @batches[batch].stock.push(StockItem { number, title: row.cells.title })
  }
}

fn Job.add_crops(edit self, text: Str) {
  var seen = Map<Text, Text>(), scans = Map<(CropEntry, ScanNumber), Scan>()
  for row in tables.read<CropRow>(crops_file, text) {
    origin = row.origin
    cells = row.cells
    check_crop_name(cells.crop, origin)
    refuse_duplicate(edit seen, cells.crop, origin)
    entry = CropEntry { batch: @find_batch(cells.batch, origin), side: cells.side }
    @crops[cells.crop] = entry

    edit scan =
      scans.get_or_insert((entry, cells.scan), Scan { number: cells.scan, pockets: [none; 9] })
    pocket = (cells.row - 1) * 3 + (cells.column - 1)
    if scan.pockets[pocket] is some(other) {
      fail Mistake { origin, message: "{other} is already in that pocket" }
    }

    scan.pockets[pocket] = cells.crop
  }

  for (entry, _), scan in scans {
    match entry.side {
      :front => @batches[entry.batch].fronts.push(scan)
      :back => @batches[entry.batch].backs.push(scan)
    }
  }

  for edit batch in @batches {
    batch.fronts.sort_by(scan => scan.number.units)
    batch.backs.sort_by(scan => scan.number.units)
  }
}

pub fn Job.restore_stacks(edit self, records: [SeenStack]) {
  rescans.restore(edit @batches, records)
}

pub fn check_crop_name(crop: Str, origin: Str) {
  if not names.is_crop(crop) {
    fail Mistake { origin, message: "\"{crop}\" can't be the name of a crop" }
  }
}

pub fn Job.find_batch(self, name: Str, origin: Str) -> Size {
  @batch_index.get(name)
    else fail Mistake { origin, message: "{stock_file} has no batch \"{name}\"" }
}

// Names that differ only in case are the same file on many disks.
pub fn refuse_duplicate(edit seen: Map<Text, Text>, name: Str, origin: Str) {
  key = unicode.name_key(name)
  if seen.get(key) is some(first) {
    fail Mistake { origin, message: "{name} is also on {first}" }
  }

  seen[key] = origin
}

pub fn Job.add_pairs(edit self, text: Str) {
  for row in tables.read<PairRow>(pairs_file, text) {
    cells = row.cells
    if cells.front.is_empty() or cells.back.is_empty() {
      message = "it needs a front and a back, or \"{names.no_scan}\" for a side with no scan"
      fail Mistake { origin: row.origin, message }
    }

    card = Card { front: crop_or_none(cells.front), back: crop_or_none(cells.back) }
    @add_known(if cells.stock.is_empty() { none } else { cells.stock }, card, row.origin)
  }
}

fn crop_or_none(cell: Str) -> Text? {
  if cell == names.no_scan { none } else { Text(cell) }
}

// Filed cards count as known pairs, so that nothing can be arranged in a way that contradicts them.
// A card that has been taken out of the lists altogether only keeps its names from being used
// again.
pub fn Job.add_filed(edit self, ledger: Ledger) {
  new_numbers = by_key(@stock.keys().filter(number => not ledger.has(number)))
  new_crops = by_key(@crops.keys().filter(crop => not ledger.has_crop(crop)))
  for listing in ledger.listings {
    origin = "{listings.ledger_file}'s {listing.stock} ({listing.front} and {listing.back})"
    refuse_respelling(listing.stock, new_numbers, stock_file, origin)
    refuse_respelling(listing.front, new_crops, crops_file, origin)
    refuse_respelling(listing.back, new_crops, crops_file, origin)
    if @stock.has(listing.stock) or @crops.has(listing.front) or @crops.has(listing.back) {
      @add_known(listing.stock, listing.card(), origin)
    }
  }
}

fn by_key(spellings: [Text]) -> Map<Text, Text> {
  Map.of(spellings, name => (unicode.name_key(name), Text(name)))
}

fn refuse_respelling(filed_name: Str, new_names: Map<Text, Text>, file: Str, origin: Str) {
  name = new_names.get(unicode.name_key(filed_name)) else return
  fail Mistake {
    origin,
    message: "{file} has {name}, which has to differ from it by more than case",
  }
}

// Whatever it names has to be in the lists, on the right side, and in a single batch.
fn Job.add_known(edit self, stock: Str?, card: Card, origin: Str) {
  var batches_named = List<Size>(), place: Size? = none
  if stock is some(number) {
    entry = @stock.get(number) else fail Mistake { origin, message: "{stock_file} has no {number}" }
    batches_named.push(entry.batch)
    place = entry.place
  }

  for side in Side.all {
    crop = card.crop(side) else continue
    entry = @crops.get(crop) else fail Mistake { origin, message: "{crops_file} has no {crop}" }
    if entry.side != side {
      fail Mistake { origin, message: "{crop} isn't a {side.name}" }
    }

    batches_named.push_unique(entry.batch)
  }

  match batches_named {
    [batch] => @batches[batch].known.push(KnownPair { place, card, origin })
    [] => fail Mistake { origin, message: "it names no stock number and no crop" }
    else => fail Mistake { origin, message: "it names more than one batch" }
  }
}
