// A sheet's place in its stack is that of its first scan. If the sheet uses a rescan, the first is
// a leftover, which may be taken out of the lists. So filings remember the order of such a stack.
//
// Scans are known by their crops, since they may be numbered afresh or lose a sold card.
import ./batches { Batch, OtherPlace }
import ./sheets { Order, Side }
import ./stacks

// One side of a settled batch.
pub data SeenStack {
  // The crops of the scans that its sheets use, in the stock list's order.
  sheets: List<List<Text>>,
  // Each order of scanning that fitted.
  orders: List<Order>,
  // The crops of those scans that may be rescans, and of the first scans that they would have had.
  rescans: Set<Text> = Set(),
  firsts: Set<Text> = Set(),
}

// Brings the record of this side up to date. It only has one if a sheet may be using a rescan.
// `used` are the scans that the sheets use, in the stock list's order.
pub fn record(
  edit records: List<SeenStack>,
  batch: Batch,
  side: Side,
  used: [Size],
  orders: [Order],
) {
  var seen = SeenStack { sheets: used.map(at => batch.scans(side)[at].crops()), orders }

  // Only an earlier record can tell a rescan whose first scan is already gone.
  scan_of = batch.scan_of_crops(side)
  for at in reverse 0..records.size {
    if not records[at].rescans.any(crop => scan_of.has(crop)) { continue }
    earlier = records.remove(at)
    if earlier.has_lost_a_first(scan_of) {
      seen.rescans.add_all(earlier.rescans)
      seen.firsts.add_all(earlier.firsts)
    }
  }

  others = used.filter(at => not seen.is_rescan(batch, side, at))
  unused = Set.of(scan_of.values()).difference(Set.of(used)).keys().sorted()
  for order in copy seen.orders {
    seen.find_rescans(batch, side, as_scanned(others, order), unused)
  }

  if not seen.rescans.is_empty() { records.push(seen) }
}

fn as_scanned(in_stock_order: [Size], order: Order) -> List<Size> {
  if order is :reversed { in_stock_order.reversed() } else { in_stock_order }
}

// The cards don't always show which sheet an unused scan is of. Giving each sheet the earliest
// first scan that it could have leaves the most for the next, so no rescan is overlooked.
fn SeenStack.find_rescans(edit self, batch: Batch, side: Side, used: [Size], unused: [Size]) {
  scans = batch.scans(side)
  named = batch.named_scans(side, batch.known)
  var earliest: Size = 0
  for at in used {
    first = unused.first_where(other => {
      named[at] and earliest <= other < at and scans[other].pattern() == scans[at].pattern()
    }) else at

    if first != at {
      @rescans.extend(scans[at].crops())
      @firsts.extend(scans[first].crops())
    }

    earliest = first + 1
  }
}

fn SeenStack.has_lost_a_first(self, scan_of: Map<Text, Size>) -> Bool {
  @firsts.any(crop => not scan_of.has(crop))
}

fn SeenStack.is_rescan(self, batch: Batch, side: Side, at: Size) -> Bool {
  batch.scans(side)[at].crops().any(crop => @rescans.has(crop))
}

// Once a first scan is out of the lists, moves each rescan ahead of the sheets that followed its
// own. Where the record leaves it more than one place, the search gets them all.
pub fn SeenStack.restore(self, edit batch: Batch, side: Side) {
  scan_of = batch.scan_of_crops(side)
  if not @has_lost_a_first(scan_of) { return }

  numbers = batch.scans(side).map(scan => scan.number)
  listed = @sheets.filter_map(crops => crops.filter_map(crop => scan_of.get(crop)).min())
  recorded = Set.of(listed + @firsts.filter_map(crop => scan_of.get(crop)))
  added = Set.of(scan_of.values()).difference(recorded).keys()
  var moves = List<(Size, Size)>()
  for order in @orders {
    for Leeway { at, earliest, latest } in @leeways(batch, side, as_scanned(listed, order)) {
      var places = added.filter(other => earliest <= other < latest)
      if latest < at {
        if @orders.size == 1 { moves.push((at, latest)) } else { places.push(latest) }
      }

      for place in places {
        batch.other_places.push(OtherPlace { side, scan: numbers[at], before: numbers[place] })
      }
    }
  }

  batch.move_scans(side, moves)
}

// The rescan at `at` belongs just before one of the scans from `earliest` to `latest`.
data Leeway { at: Size, earliest: Size, latest: Size }

fn SeenStack.leeways(self, batch: Batch, side: Side, used: [Size]) -> List<Leeway> {
  var found = List<Leeway>(), earliest: Size = 0
  for nth, at in used {
    if @is_rescan(batch, side, at) {
      latest = used[nth..].min() else panic("it has this scan")
      found.push(Leeway { at, earliest, latest })
    } else {
      earliest = at + 1
    }
  }

  found
}
