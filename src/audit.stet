// Says what it means for an arrangement to fit a batch, and checks one. The search only proposes
// arrangements, and none is settled on until it has passed here. So this uses none of its logic.
part proofs/audit

import ./batches { Batch, Card, KnownPair, unscanned }
import ./search { Arrangement, Sheet }
import ./sheets { Flip, Pocket, Scan, Side }

pub spec fn fits(batch: Batch, found: Arrangement) -> Bool {
  found.cards.size == batch.stock.size
    and keeps_pairs(found.cards, batch.known)
    and every sheet in found.sheets { holds_its_cards(batch, found, sheet) }
    and covers_stock(found)
    and follows_scans(batch, found, :front)
    and follows_scans(batch, found, :back)
}

pub fn passes(batch: Batch, found: Arrangement) -> Bool {
  claim result == fits(batch, found)

  found.cards.size == batch.stock.size
    and check_pairs(found.cards, batch.known)
    and found.sheets.all(sheet => check_sheet(batch, found, sheet))
    and check_stock(found)
    and check_scans(batch, found, :front)
    and check_scans(batch, found, :back)
}

pub spec fn shares_no_crop(a: Card, b: Card) -> Bool {
  (a.front is none or (a.front != b.front and a.front != b.back))
    and (a.back is none or (a.back != b.front and a.back != b.back))
}

// Nothing in `fits` compares crops, but it follows that each is used once.
pub proof fn each_crop_is_used_once(batch: Batch, found: Arrangement) {
  require batches.has_distinct_crops(batch), fits(batch, found)
  claim every j in 0..found.cards.size, i in 0..j {
    shares_no_crop(found.cards[i], found.cards[j])
  } by {
    two_places_are_apart(batch, found, i, j)
  }
}

// The known pairs

// Each known pair is one of the cards, and is at its stock number if it has one.
pub spec fn keeps_pairs(cards: [Card], known: [KnownPair]) -> Bool {
  every pair in known {
    if pair.place is some(place) { cards.get(place) == pair.card } else { cards.has(pair.card) }
  }
}

fn check_pairs(cards: [Card], known: [KnownPair]) -> Bool {
  claim result == keeps_pairs(cards, known)

  all = Set.of(cards)
  known.all(pair => {
    if pair.place is some(place) { cards.get(place) == pair.card } else { all.has(pair.card) }
  })
}

// The pockets

const pockets: [Pocket; 9] = [0, 1, 2, 3, 4, 5, 6, 7, 8]

// A card's back is in the pocket that's behind its front's.
pub spec fn card_in(batch: Batch, flip: Flip, sheet: Sheet, pocket: Pocket) -> Card {
  Card {
    front: if sheet.front is some(at) and batch.fronts.get(at) is some(scan) {
      scan.pockets[pocket]
    } else {
      none
    },
    back: if sheet.back is some(at) and batch.backs.get(at) is some(scan) {
      scan.pockets[flip.behind(pocket)]
    } else {
      none
    },
  }
}

// Each pocket is empty, or has a crop on just the sides of the sheet that were scanned. The sheet's
// part of the stock list has the cards from the filled ones, in reading order.
pub spec fn holds_its_cards(batch: Batch, found: Arrangement, sheet: Sheet) -> Bool {
  held = pockets
    .map(pocket => card_in(batch, found.turn.flip, sheet, pocket))
    .filter(card => card != unscanned)
  sheet.start + sheet.size <= found.cards.size
    and found.cards[sheet.start..sheet.start + sheet.size] == held
    and sheet.size > 0
    and every card in held {
      (card.front is none) == (sheet.front is none) and (card.back is none) == (sheet.back is none)
    }
}

fn check_sheet(batch: Batch, found: Arrangement, sheet: Sheet) -> Bool {
  claim result == holds_its_cards(batch, found, sheet)

  looked = pockets.map(pocket => look_in(batch, found.turn.flip, sheet, pocket))
  prove looked == pockets.map(pocket => card_in(batch, found.turn.flip, sheet, pocket))
  held = looked.filter(card => card != unscanned)
  0 < sheet.size <= found.cards.size - sheet.start
    and found.cards[sheet.start..sheet.start + sheet.size] == held
    and held.all(
      card => (card.front is none) == (sheet.front is none)
        and (card.back is none) == (sheet.back is none)
    )
}

fn look_in(batch: Batch, flip: Flip, sheet: Sheet, pocket: Pocket) -> Card {
  claim result == card_in(batch, flip, sheet, pocket)

  var card = unscanned
  if sheet.front is some(at) and batch.fronts.get(at) is some(scan) {
    card.front = scan.pockets[pocket]
  }

  if sheet.back is some(at) and batch.backs.get(at) is some(scan) {
    card.back = scan.pockets[flip.behind(pocket)]
  }

  card
}

// The stock list

// The sheets follow each other in the stock list, and a card that's on none has no pictures.
pub spec fn covers_stock(found: Arrangement) -> Bool {
  every j, later in found.sheets {
    later.start + later.size <= found.cards.size
      and every i in 0..j { found.sheets[i].start + found.sheets[i].size <= later.start }
  }
    and every place, card in found.cards {
      card == unscanned
        or any sheet in found.sheets { sheet.start <= place < sheet.start + sheet.size }
    }
}

fn check_stock(found: Arrangement) -> Bool {
  claim result == covers_stock(found)

  var end: Size = 0
  for sheet in found.sheets {
    if sheet.start < end or sheet.size > found.cards.size - sheet.start { return false }
    end = sheet.start + sheet.size
  }

  end = 0
  for sheet in found.sheets {
    if found.cards[end..sheet.start].any(card => card != unscanned) { return false }
    end = sheet.start + sheet.size
  }

  found.cards[end..].all(card => card == unscanned)
}

// The order of the scans

pub spec fn follows_scans(batch: Batch, found: Arrangement, side: Side) -> Bool {
  is_reversed = side is :back and found.turn.order is :reversed
  every sheet in found.sheets { uses_right_scan(batch, side, sheet) }
    and is_in_order(in_one_slot(batch, found.sheets, side), side, is_reversed)
    and keeps_to_slots(batch, found.sheets, side, is_reversed)
    and shares_no_scan(found.sheets, side)
    and leaves_only_repeats(batch.scans(side), found.sheets, side)
}

fn check_scans(batch: Batch, found: Arrangement, side: Side) -> Bool {
  claim result == follows_scans(batch, found, side)

  is_reversed = side is :back and found.turn.order is :reversed
  check_rescans(batch, found.sheets, side)
    and check_order(in_one_slot(batch, found.sheets, side), side, is_reversed)
    and check_slots(batch, found.sheets, side, is_reversed)
    and check_sharing(found.sheets, side)
    and check_repeats(batch.scans(side), found.sheets, side)
}

// Leaves out the sheets that have several possible slots, which `keeps_to_slots` is about.
fn in_one_slot(batch: Batch, laid: [Sheet], side: Side) -> List<Sheet> {
  laid.filter(sheet => {
    not batch.other_slots.any(slot => slot.side == side and sheet.first_scan(side) == slot.scan)
  })
}

// A sheet uses its first scan, unless the known pairs name a later one that's like it instead.
pub spec fn uses_right_scan(batch: Batch, side: Side, sheet: Sheet) -> Bool {
  scans = batch.scans(side)
  sheet.scan(side) == sheet.first_scan(side)
    or (sheet.first_scan(side) is some(first)
      and sheet.scan(side) is some(used)
      and first < used < scans.size
      and sheets.is_alike(scans[first], scans[used])
      and batches.is_named(scans[used], side, batch.known)
      and not batches.is_named(scans[first], side, batch.known))
}

fn check_rescans(batch: Batch, laid: [Sheet], side: Side) -> Bool {
  claim result == every sheet in laid { uses_right_scan(batch, side, sheet) }

  scans = batch.scans(side)
  named = batch.named_scans(side, batch.known)
  for sheet in laid {
    if sheet.scan(side) == sheet.first_scan(side) { continue }
    (some(first), some(used)) = (sheet.first_scan(side), sheet.scan(side)) else return false
    is_rescan = first < used < scans.size and scans[first].pattern() == scans[used].pattern()
    if not is_rescan or not named[used] or named[first] { return false }
  }

  true
}

// The sheets' first scans were made in the stock list's order, or in just the opposite one.
pub spec fn is_in_order(laid: [Sheet], side: Side, is_reversed: Bool) -> Bool {
  every j in 0..laid.size, i in 0..j {
    if laid[i].first_scan(side) is some(a) and laid[j].first_scan(side) is some(b) {
      if is_reversed { a > b } else { a < b }
    }
  }
}

fn check_order(laid: [Sheet], side: Side, is_reversed: Bool) -> Bool {
  claim result == is_in_order(laid, side, is_reversed)

  var previous: Size? = none
  for sheet in laid {
    first = sheet.first_scan(side) else continue
    if previous is some(before) and (if is_reversed { before <= first } else { before >= first }) {
      return false
    }

    previous = first
  }

  true
}

// Numbers a scan's slots in the order of scanning. Its own is odd, and those between scans are
// even.
spec fn ranks_of(batch: Batch, side: Side, scan: Size) -> [Int] {
  others = batch.other_slots.filter(slot => slot.side == side and slot.scan == scan)
  [2 * scan + 1] + others.map(slot => 2 * slot.before)
}

// Whether the sheet, in the slot with this rank, is in order with some slot of each other sheet.
spec fn lies_at(
  batch: Batch,
  laid: [Sheet],
  side: Side,
  is_reversed: Bool,
  sheet: Sheet,
  rank: Int,
) -> Bool {
  every other in laid {
    if other.first_scan(side) is some(first) {
      any its in ranks_of(batch, side, first) {
        if (other.start < sheet.start) == is_reversed { its >= rank } else { its <= rank }
      }
    }
  }
}

// A sheet that has several possible slots lies in one of them, or a pair with a stock number names
// it.
pub spec fn keeps_to_slots(batch: Batch, laid: [Sheet], side: Side, is_reversed: Bool) -> Bool {
  every sheet in laid {
    if sheet.first_scan(side) is some(first)
        and any slot in batch.other_slots { slot.side == side and slot.scan == first } {
      any rank in ranks_of(batch, side, first) {
        lies_at(batch, laid, side, is_reversed, sheet, rank)
      }
        or any pair in batch.known {
          pair.place is some(place) and sheet.start <= place < sheet.start + sheet.size
        }
    }
  }
}

fn check_slots(batch: Batch, laid: [Sheet], side: Side, is_reversed: Bool) -> Bool {
  claim result == keeps_to_slots(batch, laid, side, is_reversed)

  for sheet in laid {
    first = sheet.first_scan(side) else continue
    if not batch.other_slots.any(slot => slot.side == side and slot.scan == first) { continue }
    end = sheet.start + sheet.size
    if batch.known.any(pair => pair.place is some(place) and sheet.start <= place < end) {
      continue
    }

    ranks = list_ranks(batch, side, first)
    if not ranks.any(rank => check_rank(batch, laid, side, is_reversed, sheet, rank)) {
      return false
    }
  }

  true
}

fn check_rank(
  batch: Batch,
  laid: [Sheet],
  side: Side,
  is_reversed: Bool,
  sheet: Sheet,
  rank: Int,
) -> Bool {
  claim result == lies_at(batch, laid, side, is_reversed, sheet, rank)

  for other in laid {
    ranks = list_ranks(batch, side, other.first_scan(side) else continue)
    is_later = (other.start < sheet.start) == is_reversed
    if not ranks.any(its => if is_later { its >= rank } else { its <= rank }) { return false }
  }

  true
}

fn list_ranks(batch: Batch, side: Side, scan: Size) -> List<Int> {
  claim result == ranks_of(batch, side, scan)

  var ranks: List<Int> = [2 * scan + 1]
  for slot in batch.other_slots {
    if slot.side == side and slot.scan == scan { ranks.push(2 * slot.before) }
  }

  ranks
}

pub spec fn is_scan_of(sheet: Sheet, side: Side, at: Size) -> Bool {
  sheet.scan(side) == at or sheet.first_scan(side) == at
}

// No scan is of two sheets.
pub spec fn shares_no_scan(laid: [Sheet], side: Side) -> Bool {
  every j in 0..laid.size, i in 0..j {
    not (laid[j].scan(side) is some(used) and is_scan_of(laid[i], side, used))
      and not (laid[j].first_scan(side) is some(first) and is_scan_of(laid[i], side, first))
  }
}

fn check_sharing(laid: [Sheet], side: Side) -> Bool {
  claim result == shares_no_scan(laid, side)

  var taken = Set<Size>()
  for done, sheet in laid {
    invariant every at: Size {
      taken.has(at) == any i in 0..done { is_scan_of(laid[i], side, at) }
    }

    if sheet.scan(side) is some(used) and taken.has(used) { return false }
    if sheet.first_scan(side) is some(first) and taken.has(first) { return false }
    if sheet.scan(side) is some(used) { taken.add(used) }
    if sheet.first_scan(side) is some(first) { taken.add(first) }
  }

  true
}

// Each scan is a sheet's first, or is like one that came before it.
pub spec fn leaves_only_repeats(scans: [Scan], laid: [Sheet], side: Side) -> Bool {
  every at, scan in scans {
    any first in 0..at + 1 {
      sheets.is_alike(scans[first], scan) and any sheet in laid { sheet.first_scan(side) == first }
    }
  }
}

fn check_repeats(scans: [Scan], laid: [Sheet], side: Side) -> Bool {
  claim result == leaves_only_repeats(scans, laid, side)

  firsts = Set.of(laid.map(sheet => sheet.first_scan(side)))
  var patterns = Set<Int>()
  for at, scan in scans {
    invariant every pattern: Int {
      patterns.has(pattern) == any first in 0..at {
        firsts.has(first) and sheets.pattern_of(scans[first]) == pattern
      }
    }

    if firsts.has(at) { patterns.add(scan.pattern()) }
    if not patterns.has(scan.pattern()) { return false }
  }

  true
}
