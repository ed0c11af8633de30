// Decides which of the cropper's boxes become rows of crops.csv.
import unicode
import ./batches { Batch }
import ./boxes { CropBox, Image }
import ./layouts { Layout }
import ./leftovers { Leftovers }
import ./listings { Ledger }
import ./lists { CropRow }
import ./sheets { Pocket, Side }

// The crops that aren't new, in any case.
pub type KnownCrops { keys: Set<Text> }

pub spec fn is_same_name(a: Str, b: Str) -> Bool { unicode.name_key(a) == unicode.name_key(b) }

pub spec fn is_filed_or_left(crop: Str, ledger: Ledger, left: Leftovers) -> Bool {
  any filed in ledger.listings {
    is_same_name(crop, filed.front) or is_same_name(crop, filed.back)
  } or any repeat in left.repeated_crops() { is_same_name(crop, repeat) }
}

pub fn KnownCrops.new(listed: [Batch], ledger: Ledger, left: Leftovers) -> KnownCrops {
  claim every crop: Text {
    if is_filed_or_left(crop, ledger, left) { not result.is_new(crop) }
  }

  var known = KnownCrops { keys: Set() }
  for batch in listed {
    for scan in batch.fronts + batch.backs { known.add(scan.crops()) }
  }

  known.add(ledger.listings.map(listing => Text(listing.front)))
  known.add(ledger.listings.map(listing => Text(listing.back)))
  known.add(left.repeated_crops())
  known
}

fn KnownCrops.add(edit self, crops: [Text]) {
  claim every key: Text {
    @keys.has(key) == ((old @keys).has(key) or any crop in crops { unicode.name_key(crop) == key })
  }

  @keys.extend(crops.map(crop => unicode.name_key(crop)))
}

pub fn KnownCrops.is_new(self, crop: Str) -> Bool { not @keys.has(unicode.name_key(crop)) }

// A batch is held for the first of these that applies.
pub type Reason = wrong_size | unplaced | pocket_taken

pub data Hold { reason: Reason, crop: Text }
pub data Tally { batch: Text, new_count: Size, box_count: Size, hold: Hold? }

// The tallies and the rows are both in the boxes' order.
pub data Import { tallies: List<Tally>, rows: List<CropRow> }

data Finding { box: CropBox, is_new: Bool, pocket: Pocket?, problem: Reason? }

spec fn is_held(batch: Str, tallies: [Tally]) -> Bool {
  any each in tallies { each.batch == batch and each.hold is not none }
}

spec fn is_row_for(row: CropRow, box: CropBox) -> Bool {
  row.crop == box.crop and box.image == Image { batch: row.batch, side: row.side, scan: row.scan }
}

pub fn plan(all: [CropBox], listed: [Batch], known: KnownCrops) -> Import {
  // Just the new crops of the batches that aren't held get a row.
  claim every row in result.rows {
    known.is_new(row.crop)
      and not is_held(row.batch, result.tallies)
      and any box in all { is_row_for(row, box) }
  }

  claim every box in all {
    if known.is_new(box.crop) and not is_held(box.image.batch, result.tallies) {
      any row in result.rows { is_row_for(row, box) }
    }
  }

  findings = examine(all, listed, known)
  tallies =
    findings.group_by(each => Text(each.box.image.batch)).map((name, its) => tally(name, its))
  held = Set.of(tallies.filter(each => each.hold is not none).map(each => Text(each.batch)))
  added = findings.filter(each => each.is_new and not held.has(each.box.image.batch))
  Import { tallies, rows: added.map(each => row_of(each)) }
}

fn examine(all: [CropBox], listed: [Batch], known: KnownCrops) -> List<Finding> {
  claim result.size == all.size and every at, each in result {
    each.box == all[at] and each.is_new == known.is_new(all[at].crop)
  }

  sides = all.group_by(box => side_of(box))
  by_side = Map.of_pairs(sides.map((side, its) => (side, Layout(its))))
  var taken = filled_pockets(listed), findings = List<Finding>()
  for box in all {
    layout = by_side[side_of(box)]
    is_new = known.is_new(box.crop)
    pocket = layout.pocket_of(box)
    var problem: Reason? = none
    if not layout.is_card_sized(box) {
      problem = :wrong_size
    } else if is_new {
      match pocket {
        none => problem = :unplaced
        some(found) => if not taken.add((box.image, found)) { problem = :pocket_taken }
      }
    }

    findings.push(Finding { box, is_new, pocket, problem })
  }

  findings
}

fn side_of(box: CropBox) -> (Text, Side) { (box.image.batch, box.image.side) }

fn filled_pockets(listed: [Batch]) -> Set<(Image, Pocket)> {
  var filled = Set<(Image, Pocket)>()
  for batch in listed {
    for side in Side.all {
      for scan in batch.scans(side) {
        image = Image { batch: batch.name, side, scan: scan.number }
        for pocket in 0..9 {
          if scan.pockets[pocket] is not none { filled.add((image, pocket)) }
        }
      }
    }
  }

  filled
}

fn tally(batch: Str, findings: [Finding]) -> Tally {
  new_count = findings.count(each => each.is_new)
  holds = findings.filter_map(each => Hold { reason: try each.problem, crop: each.box.crop })
  hold = if new_count == 0 { none } else { holds.min_by(each => Int(each.reason)) }
  Tally { batch, new_count, box_count: findings.size, hold }
}

fn row_of(finding: Finding) -> CropRow {
  pocket = finding.pocket else panic("a new crop with no pocket holds its batch")
  Image { batch, side, scan } = finding.box.image
  CropRow { crop: finding.box.crop, batch, side, scan, row: pocket / 3 + 1, column: pocket % 3 + 1 }
}
