// Keeps a rescanned sheet in its slot in the stack, which is that of its first scan. That scan is a
// leftover, and may be taken out of the lists. So a filing records the order of such a stack, and
// the rescan is later moved to where its first scan was. If the record leaves it several slots, the
// search gets them all, and a pair with a stock number has to choose.
//
// A record knows scans by their crops, since they may be numbered afresh or lose a sold card.
// Everything else here knows them by their indexes in the batch.
import ./batches { Batch, Slot }
import ./sheets { Order, Side }
import ./stacks

// One side of a settled batch.
pub data SeenStack {
  // The crops of the scans that its sheets use, in the stock list's order.
  sheets: List<List<Text>>,
  // Each order of scanning that fitted.
  orders: List<Order>,
  // The crops of those scans that may be rescans, and of the first scans that they would have had.
  rescans: Set<Text> = Set(),
  firsts: Set<Text> = Set(),
}

// Recording a stack

// Brings the record of this side up to date. It only has one if a sheet may be using a rescan.
// `used` are the scans that the sheets use, in the stock list's order.
pub fn record(
  edit records: List<SeenStack>,
  batch: Batch,
  side: Side,
  used: [Size],
  orders: [Order],
) {
  var seen = SeenStack { sheets: used.map(at => batch.scans(side)[at].crops()), orders }

  // Only an earlier record can tell a rescan whose first scan is already gone.
  scan_of = batch.scan_of_crops(side)
  for at in reverse 0..records.size {
    if not records[at].rescans.any(crop => scan_of.has(crop)) { continue }
    earlier = records.remove(at)
    if earlier.has_lost_a_first(scan_of) {
      seen.rescans.add_all(earlier.rescans)
      seen.firsts.add_all(earlier.firsts)
    }
  }

  others = used.filter(at => not seen.is_rescan(batch, side, at))
  unused = Set.of(scan_of.values()).difference(Set.of(used)).keys().sorted()
  for order in copy seen.orders {
    seen.find_rescans(batch, side, as_scanned(others, order), unused)
  }

  if not seen.rescans.is_empty() { records.push(seen) }
}

fn as_scanned(in_stock_order: [Size], order: Order) -> List<Size> {
  if order is :reversed { in_stock_order.reversed() } else { in_stock_order }
}

// The cards don't always show which sheet an unused scan is of. Giving each sheet the earliest
// first scan that it could have leaves the most for the next, so no rescan is overlooked.
fn SeenStack.find_rescans(edit self, batch: Batch, side: Side, used: [Size], unused: [Size]) {
  scans = batch.scans(side)
  named = batch.named_scans(side, batch.known)
  var earliest: Size = 0
  for at in used {
    first = unused.first_where(other => {
      named[at] and earliest <= other < at and scans[other].pattern() == scans[at].pattern()
    }) else at

    if first != at {
      @rescans.extend(scans[at].crops())
      @firsts.extend(scans[first].crops())
    }

    earliest = first + 1
  }
}

fn SeenStack.has_lost_a_first(self, scan_of: Map<Text, Size>) -> Bool {
  @firsts.any(crop => not scan_of.has(crop))
}

fn SeenStack.is_rescan(self, batch: Batch, side: Side, at: Size) -> Bool {
  batch.scans(side)[at].crops().any(crop => @rescans.has(crop))
}

// Restoring its order

// A stack is known by its rescans' crops, whatever its batch is called now.
pub fn restore(edit batches: List<Batch>, records: [SeenStack]) {
  if records.is_empty() { return }

  var stack_of = Map<Text, (Size, Side)>()
  for at, batch in batches {
    for side in Side.all {
      for crop in batch.scans(side).flat_map(scan => scan.crops()) { stack_of[crop] = (at, side) }
    }
  }

  for seen in records {
    for (at, side) in Set.of(seen.rescans.filter_map(crop => stack_of.get(crop))) {
      seen.restore_side(edit batches[at], side)
    }
  }
}

// Once a first scan is out of the lists, moves each rescan ahead of the sheets that followed its
// own, and notes any other slots that it may have.
fn SeenStack.restore_side(self, edit batch: Batch, side: Side) {
  scan_of = batch.scan_of_crops(side)
  if not @has_lost_a_first(scan_of) { return }

  listed = @sheets.filter_map(crops => crops.filter_map(crop => scan_of.get(crop)).min())
  recorded = Set.of(listed + @firsts.filter_map(crop => scan_of.get(crop)))
  added = Set.of(scan_of.values()).difference(recorded).keys()
  var moves = List<Slot>()
  for order in @orders {
    for Leeway { at, earliest, latest } in @leeways(batch, side, as_scanned(listed, order)) {
      for before in added {
        if earliest <= before < latest { batch.other_slots.push(Slot { side, scan: at, before }) }
      }

      if latest < at {
        last = Slot { side, scan: at, before: latest }
        if @orders.size == 1 { moves.push(last) } else { batch.other_slots.push(last) }
      }
    }
  }

  move_scans(edit batch, side, moves)
}

// The rescan at `at` belongs just before one of the scans from `earliest` to `latest`.
data Leeway { at: Size, earliest: Size, latest: Size }

fn SeenStack.leeways(self, batch: Batch, side: Side, used: [Size]) -> List<Leeway> {
  var found = List<Leeway>(), earliest: Size = 0
  for nth, at in used {
    if @is_rescan(batch, side, at) {
      latest = used[nth..].min() else panic("it has this scan")
      found.push(Leeway { at, earliest, latest })
    } else {
      earliest = at + 1
    }
  }

  found
}

// Moves each scan to its slot. Those that go before the same scan end up in the order of their
// moves.
fn move_scans(edit batch: Batch, side: Side, moves: [Slot]) {
  edit scans = if side is :front { batch.fronts } else { batch.backs }
  var ranks = List.filled_by(scans.size, at => (at, moves.size))
  for nth, slot in moves { ranks[slot.scan] = (slot.before, nth) }
  old_indexes = List.filled_by(scans.size, at => at).sorted_by(at => ranks[at])
  scans = old_indexes.map(at => scans[at])

  // The other slots have to go on naming the same scans.
  new_indexes = List.filled_by(old_indexes.size, at => at).sorted_by(at => old_indexes[at])
  for edit slot in batch.other_slots {
    if slot.side == side {
      slot = Slot { side, scan: new_indexes[slot.scan], before: new_indexes[slot.before] }
    }
  }
}

// Choosing among several slots

pub fn with_several_slots(batch: Batch, side: Side) -> List<Size> {
  var has_several = List.filled(batch.scans(side).size, false)
  for slot in batch.other_slots {
    if slot.side == side { has_several[slot.scan] = true }
  }

  List.filled_by(has_several.size, at => Size(at)).filter(at => has_several[at])
}

// Lists a side's scans in the stack's order. A rescan is there once for each slot that it may have.
pub fn scan_in_each_slot(batch: Batch, side: Side) -> List<Size> {
  var groups = List.filled(batch.scans(side).size, List<Size>())
  for slot in batch.other_slots {
    if slot.side == side { groups[slot.before].push(slot.scan) }
  }

  for at in 0..groups.size { groups[at].push(at) }
  groups.flat_map(group => group)
}

// Finds a crop of a rescan that has several slots, and no pair with a stock number. Only such a
// pair keeps the search from using the rescan in more than one, so the batch has to wait for it.
pub fn crop_to_identify(batch: Batch) -> Text? {
  for side in Side.all {
    pinned = batch.named_scans(side, batch.numbered_pairs())
    for at in with_several_slots(batch, side) {
      if not pinned[at] { return batch.scans(side)[at].crops()[0] }
    }
  }

  none
}
