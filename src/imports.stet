// Decides which of the cropper's boxes become rows of crops.csv.
import unicode
import ./batches { Batch }
import ./boxes { CropBox, Image }
import ./jobs { CropRow }
import ./layouts { Layout }
import ./leftovers { Leftovers }
import ./listings { Ledger }
import ./sheets { Pocket, Side }

// The crops that aren't new, in any case.
pub type KnownCrops { keys: Set<Text> }

pub fn KnownCrops.new(listed: [Batch], ledger: Ledger, left: Leftovers) -> KnownCrops {
  scans = listed.flat_map(batch => batch.fronts + batch.backs)
  crops = scans.flat_map(scan => scan.crops())
    + ledger.listings.flat_map(listing => [listing.front, listing.back])
    + left.repeated_crops()
  KnownCrops { keys: Set.of(crops.map(crop => unicode.name_key(crop))) }
}

pub fn KnownCrops.is_new(self, crop: Str) -> Bool { not @keys.has(unicode.name_key(crop)) }

// A batch is held for the first of these that applies.
pub type Reason = wrong_size | unplaced | pocket_taken

pub data Hold { reason: Reason, crop: Text }
pub data Tally { batch: Text, new_count: Size, box_count: Size, hold: Hold? }

// The tallies and the rows are both in the boxes' order.
pub data Import { tallies: List<Tally>, rows: List<CropRow> }

data Finding { box: CropBox, is_new: Bool, pocket: Pocket?, problem: Reason? }

pub fn plan(all: [CropBox], listed: [Batch], known: KnownCrops) -> Import {
  findings = examine(all, listed, known)
  tallies =
    findings.group_by(each => Text(each.box.image.batch)).map((name, its) => tally(name, its))
  held = Set.of(tallies.filter(each => each.hold is not none).map(each => Text(each.batch)))
  added = findings.filter(each => each.is_new and not held.has(each.box.image.batch))
  Import { tallies, rows: added.map(each => row_of(each)) }
}

fn examine(all: [CropBox], listed: [Batch], known: KnownCrops) -> List<Finding> {
  sides = all.group_by(box => side_of(box))
  by_side = Map.of_pairs(sides.map((side, its) => (side, Layout(its))))
  var taken = filled_pockets(listed), findings = List<Finding>()
  for box in all {
    layout = by_side[side_of(box)]
    is_new = known.is_new(box.crop)
    pocket = layout.pocket_of(box)
    var problem: Reason? = none
    if not layout.is_card_sized(box) {
      problem = :wrong_size
    } else if is_new {
      match pocket {
        none => problem = :unplaced
        some(found) => if not taken.add((box.image, found)) { problem = :pocket_taken }
      }
    }

    findings.push(Finding { box, is_new, pocket, problem })
  }

  findings
}

fn side_of(box: CropBox) -> (Text, Side) { (box.image.batch, box.image.side) }

fn filled_pockets(listed: [Batch]) -> Set<(Image, Pocket)> {
  var filled = Set<(Image, Pocket)>()
  for batch in listed {
    for side in Side.all {
      for scan in batch.scans(side) {
        image = Image { batch: batch.name, side, scan: scan.number }
        for pocket in 0..9 {
          if scan.pockets[pocket] is not none { filled.add((image, pocket)) }
        }
      }
    }
  }

  filled
}

fn tally(batch: Str, findings: [Finding]) -> Tally {
  new_count = findings.count(each => each.is_new)
  holds = findings.filter_map(each => Hold { reason: try each.problem, crop: each.box.crop })
  hold = if new_count == 0 { none } else { holds.min_by(each => Int(each.reason)) }
  Tally { batch, new_count, box_count: findings.size, hold }
}

fn row_of(finding: Finding) -> CropRow {
  pocket = finding.pocket else panic("a new crop with no pocket holds its batch")
  Image { batch, side, scan } = finding.box.image
  CropRow { crop: finding.box.crop, batch, side, scan, row: pocket / 3 + 1, column: pocket % 3 + 1 }
}
