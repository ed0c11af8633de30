// Remembers the scans that filings left unused as repeats. Once the sheet that one repeats is out
// of the lists, nothing else tells it from the first scan of a new sheet.
import json { Json }
import unicode
import ./listings { Ledger }
import ./lists { Lists, PairRow }
import ./plans { Outcome, Plan }
import ./rescans { SeenStack }
import ./sheets { Side }
import ./tables { Mistake, Row }

// It isn't hidden, so that a copy of the job's files takes it along.
pub const file = "leftovers.json"

// The fronts of a batch's filed cards, and the crops of each scan that it left unused.
pub data FiledBatch { fronts: Set<Text> = Set(), repeats: Set<List<Text>> = Set() }

// `retired` are the repeated crops of batches that were unfiled. They no longer stop the job, but
// an import still mustn't bring them back. `stacks` are those whose order depends on a leftover.
pub data Leftovers {
  batches: Map<Text, FiledBatch> = Map(),
  retired: Set<Text> = Set(),
  stacks: List<SeenStack> = [],
}

pub Leftovers is Json { is_saved = true }

pub fn from_json(text: Str) -> Leftovers fails Mistake {
  json.decode_saved<Leftovers>(text) catch e { fail Mistake { origin: file, message: "{e}" } }
}

pub fn Leftovers.to_json(self) -> Text { "{json.pretty(json.encode(self))}\n" }

// Returns what to remember once the plan's ready cards are filed.
pub fn Leftovers.after(self, plan: Plan) -> Leftovers {
  // A card that was unfiled no longer comes from its batch, and may now be filed from another.
  ready = Set.of(plan.ready().map(listing => Text(listing.front)))
  var batches = copy @batches, retired = copy @retired, stacks = copy @stacks
  for _, edit batch in batches {
    batch.fronts.retain(front => plan.ledger.has_crop(front) and not ready.has(front))
    if batch.fronts.is_empty() {
      for scan in batch.repeats { retired.extend(scan) }
    }
  }

  batches.retain((_, batch) => not batch.fronts.is_empty())

  for outcome in plan.outcomes {
    fronts = outcome.batch.fronts.flat_map(scan => scan.crops())
    filed = fronts.filter(front => plan.ledger.has_crop(front))
    if filed.is_empty() { continue }
    edit batch = batches.get_or_insert(outcome.batch.name, FiledBatch {})
    batch.fronts.extend(filed)
    batch.repeats.extend(repeats_in(outcome))
    :settled(settled) = outcome.deduction.verdict else continue
    for side in Side.all {
      used = settled.arrangement.used_scans(side)
      rescans.record(edit stacks, outcome.batch, side, used, settled.orders(side))
    }
  }

  Leftovers { batches, retired, stacks }
}

fn repeats_in(outcome: Outcome) -> List<List<Text>> {
  :settled(settled) = outcome.deduction.verdict else return []
  Side.all
    .flat_map(side => settled.arrangement.unused_scans(outcome.batch, side))
    .map(scan => scan.crops())
}

pub fn Leftovers.has_repeats(self) -> Bool {
  @batches.any((_, batch) => not batch.repeats.is_empty())
}

pub fn Leftovers.repeated_crops(self) -> List<Text> {
  claim every crop: Text {
    result.has(crop)
      == (@retired.has(crop) or any _, batch in @batches {
        any scan in batch.repeats { scan.has(crop) }
      })
  }

  @batches.values().flat_map(batch => batch.repeats.keys()).flat_map(scan => scan) + @retired.keys()
}

// Fails if the lists have a leftover's crop, but lack a card that was filed from its batch. Names
// that differ only in case are the same file on many disks, so they count as the same crop.
pub fn Leftovers.check(self, ledger: Ledger, listed: Lists) fails Mistake {
  is_listed = listed.still_listed(ledger)
  var named = @vouched_for(listed.pairs.rows())
  var taken_out = Map<Text, Text>()
  for at, listing in ledger.listings {
    named.extend([unicode.name_key(listing.front), unicode.name_key(listing.back)])
    if not is_listed[at] { taken_out[listing.front] = listing.stock }
  }

  var reasons = Map<Text, Text>()
  for name, batch in @batches {
    front = batch.fronts.keys().first_where(front => taken_out.has(front)) else continue
    reason = "from batch {name}, whose filed card {taken_out[front]} is out of the lists"
    for scan in batch.repeats {
      keys = scan.map(crop => unicode.name_key(crop))
      if keys.any(key => named.has(key)) { continue }
      for key in keys { reasons[key] = reason }
    }
  }

  for row in listed.crops.rows() {
    crop = row.cells.crop
    reason = reasons.get(unicode.name_key(crop)) else continue
    advice = "take the leftovers out too, or put the cards back"
    fail Mistake {
      origin: lists.crops_file,
      message: "{crop} is a leftover repeat {reason}: {advice}",
    }
  }
}

// Returns the keys of the crops that these pairs show to be a listed card's. A pair with no stock
// number that only names repeats is just as true of a card that's out of the lists.
fn Leftovers.vouched_for(self, pairs: [Row<PairRow>]) -> Set<Text> {
  repeated = Set.of(@repeated_crops().map(crop => unicode.name_key(crop)))
  var found = Set<Text>()
  for pair in pairs {
    card = pair.cells.card()
    keys = Side.all.filter_map(side => unicode.name_key(try card.crop(side)))
    has_stock_number = not pair.cells.stock.is_empty()
    if has_stock_number or keys.any(key => not repeated.has(key)) { found.extend(keys) }
  }

  found
}
