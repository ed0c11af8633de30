// Finds the sheets whose scans are alike, so that one could be a repeat of the other.
import ./batches { Batch, KnownPair }
import ./search { Sheet }
import ./sheets { Side }

// Whether none of these pairs names the scan, and a sheet uses another that's like it.
pub spec fn is_unnamed_like_scan(
  batch: Batch,
  laid: [Sheet],
  pairs: [KnownPair],
  side: Side,
  index: Int,
) -> Bool {
  batch.scans(side).get(index) is some(scan)
    and not batches.is_named(scan, side, pairs)
    and any sheet in laid {
      sheet.scan(side) is some(used)
        and used != index
        and batch.scans(side).get(used) is some(other)
        and sheets.is_alike(other, scan)
    }
}

pub spec fn unnamed_among(batch: Batch, laid: [Sheet], pairs: [KnownPair]) -> [Sheet] {
  laid.filter(sheet => {
    (sheet.front is some(front) and is_unnamed_like_scan(batch, laid, pairs, :front, front))
      or (sheet.back is some(back) and is_unnamed_like_scan(batch, laid, pairs, :back, back))
  })
}

// Lists the sheets that use a scan like another sheet's, which none of these pairs names.
pub fn find_unnamed(batch: Batch, laid: [Sheet], pairs: [KnownPair]) -> List<Sheet> {
  claim result == unnamed_among(batch, laid, pairs)

  fronts = unnamed_like_scans(batch, laid, pairs, :front)
  backs = unnamed_like_scans(batch, laid, pairs, :back)
  laid.filter(sheet => {
    (sheet.front is some(front) and fronts[front]) or (sheet.back is some(back) and backs[back])
  })
}

fn unnamed_like_scans(batch: Batch, laid: [Sheet], pairs: [KnownPair], side: Side) -> List<Bool> {
  claim result.size == batch.scans(side).size and every at in 0..result.size {
    result[at] == is_unnamed_like_scan(batch, laid, pairs, side, at)
  }

  patterns = batch.scans(side).map(scan => scan.pattern())
  named = batch.named_scans(side, pairs)
  List.filled_by(patterns.size, at => {
    not named[at] and laid.any(sheet => {
      sheet.scan(side) is some(used) and used != at and patterns.get(used) == patterns[at]
    })
  })
}
