// Turns the collector's three lists into batches, and refuses lists that contradict themselves.
import unicode
import ./batches { Batch, Card, KnownPair, StockItem }
import ./listings { Ledger }
import ./lists { CropRow, Lists, PairRow, StockRow, crops_file, stock_file }
import ./names
import ./rescans { SeenStack }
import ./sheets { Scan, ScanNumber, Side }
import ./tables { Mistake, Row }

// Each `batch` is an index into the job's batches.
data StockEntry { batch: Size, place: Size }
data CropEntry { batch: Size, side: Side }

pub type Job {
  pub readonly batches: List<Batch> = [],
  batch_index: Map<Text, Size> = Map(),
  stock: Map<Text, StockEntry> = Map(),
  crops: Map<Text, CropEntry> = Map(),
}

// This is the only way to make or change a job, so every job is complete.
pub fn Job.new(listed: Lists, filed: Ledger, stacks: [SeenStack]) -> Job {
  var job = Job {}
  job.add_stock(listed.stock.rows())
  job.add_crops(listed.crops.rows())
  rescans.restore(edit job.batches, stacks)

  // The filed cards come first, so that a pair which contradicts one gets the blame.
  job.add_filed(listed, filed)
  job.add_pairs(listed.pairs.rows())
  job
}

fn Job.add_stock(edit self, rows: [Row<StockRow>]) {
  var seen = Map<Text, Text>()
  for row in rows {
    number = row.cells.stock
    if not names.is_stock_number(number) {
      fail Mistake { origin: row.origin, message: "\"{number}\" can't be the name of a folder" }
    }

    refuse_duplicate(edit seen, number, row.origin)
    if row.cells.batch.is_empty() {
      fail Mistake { origin: row.origin, message: "it has no batch" }
    }

    if not @batch_index.has(row.cells.batch) {
      @batch_index[row.cells.batch] = @batches.size
      @batches.push(Batch { name: row.cells.batch, stock: [], fronts: [], backs: [] })
    }

    batch = @batch_index[row.cells.batch]
    @stock[number] = StockEntry { batch, place: @batches[batch].stock.size }
    @batches[batch].stock.push(StockItem { number, title: row.cells.title })
  }
}

fn Job.add_crops(edit self, rows: [Row<CropRow>]) {
  var seen = Map<Text, Text>(), scans = Map<(CropEntry, ScanNumber), Scan>()
  for row in rows {
    origin = row.origin
    cells = row.cells
    check_crop_name(cells.crop, origin)
    refuse_duplicate(edit seen, cells.crop, origin)
    entry = CropEntry { batch: @find_batch(cells.batch, origin), side: cells.side }
    @crops[cells.crop] = entry

    edit scan =
      scans.get_or_insert((entry, cells.scan), Scan { number: cells.scan, pockets: [none; 9] })
    pocket = (cells.row - 1) * 3 + (cells.column - 1)
    if scan.pockets[pocket] is some(other) {
      fail Mistake { origin, message: "{other} is already in that pocket" }
    }

    scan.pockets[pocket] = cells.crop
  }

  for (entry, _), scan in take scans {
    match entry.side {
      :front => @batches[entry.batch].fronts.push(scan)
      :back => @batches[entry.batch].backs.push(scan)
    }
  }

  for edit batch in @batches {
    batch.fronts.sort_by(scan => scan.number.units)
    batch.backs.sort_by(scan => scan.number.units)
  }
}

pub fn check_crop_name(crop: Str, origin: Str) {
  if not names.is_crop(crop) {
    fail Mistake { origin, message: "\"{crop}\" can't be the name of a crop" }
  }
}

pub fn Job.find_batch(self, name: Str, origin: Str) -> Size {
  @batch_index.get(name)
    else fail Mistake { origin, message: "{stock_file} has no batch \"{name}\"" }
}

// Names that differ only in case are the same file on many disks.
pub fn refuse_duplicate(edit seen: Map<Text, Text>, name: Str, origin: Str) {
  key = unicode.name_key(name)
  if seen.get(key) is some(first) {
    fail Mistake { origin, message: "{name} is also on {first}" }
  }

  seen[key] = origin
}

fn Job.add_pairs(edit self, rows: [Row<PairRow>]) {
  for row in rows {
    cells = row.cells
    if cells.front.is_empty() or cells.back.is_empty() {
      message = "it needs a front and a back, or \"{names.no_scan}\" for a side with no scan"
      fail Mistake { origin: row.origin, message }
    }

    @add_known(if cells.stock.is_empty() { none } else { cells.stock }, cells.card(), row.origin)
  }
}

// Filed cards count as known pairs, so that nothing can be arranged in a way that contradicts them.
// A card that has been taken out of the lists altogether only keeps its names from being used
// again.
fn Job.add_filed(edit self, listed: Lists, ledger: Ledger) {
  if ledger.listings.is_empty() { return }

  is_listed = listed.still_listed(ledger)
  new_numbers = by_key(@stock, number => not ledger.has(number))
  new_crops = by_key(@crops, crop => not ledger.has_crop(crop))
  for at, listing in ledger.listings {
    origin = "{listings.ledger_file}'s {listing.stock} ({listing.front} and {listing.back})"
    refuse_respelling(listing.stock, new_numbers, stock_file, origin)
    refuse_respelling(listing.front, new_crops, crops_file, origin)
    refuse_respelling(listing.back, new_crops, crops_file, origin)
    if is_listed[at] { @add_known(listing.stock, listing.card(), origin) }
  }
}

fn by_key<V>(entries: Map<Text, V>, is_new: fn(Str) -> Bool) -> Map<Text, Text> {
  var spellings = Map<Text, Text>()
  for name, _ in entries {
    if is_new(name) { spellings[unicode.name_key(name)] = name }
  }

  spellings
}

fn refuse_respelling(filed_name: Str, new_names: Map<Text, Text>, file: Str, origin: Str) {
  name = new_names.get(unicode.name_key(filed_name)) else return
  fail Mistake {
    origin,
    message: "{file} has {name}, which has to differ from it by more than case",
  }
}

// Whatever it names has to be in the lists, on the right side, and in a single batch.
fn Job.add_known(edit self, stock: Str?, card: Card, origin: Str) {
  var batches_named = List<Size>(), place: Size? = none
  if stock is some(number) {
    entry = @stock.get(number) else fail Mistake { origin, message: "{stock_file} has no {number}" }
    batches_named.push(entry.batch)
    place = entry.place
  }

  for side in Side.all {
    crop = card.crop(side) else continue
    entry = @crops.get(crop) else fail Mistake { origin, message: "{crops_file} has no {crop}" }
    if entry.side != side {
      fail Mistake { origin, message: "{crop} isn't a {side.name}" }
    }

    batches_named.push_unique(entry.batch)
  }

  match batches_named {
    [batch] => @batches[batch].known.push(KnownPair { place, card, origin })
    [] => fail Mistake { origin, message: "it names no stock number and no crop" }
    else => fail Mistake { origin, message: "it names more than one batch" }
  }
}
