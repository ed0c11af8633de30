// Decides which sheets are on trust. Such a sheet's cards could have the wrong stock numbers,
// though everything fits, so the collector has to check it before it's filed.
import ./batches { Batch }
import ./deduction { Caution, Deduction }
import ./like_sheets
import ./listings { Ledger }
import ./search { Arrangement, Sheet }
import ./sheets { Side }

pub fn sheets_on_trust(
  batch: Batch,
  deduced: Deduction,
  caution: Caution,
  filed: Ledger,
) -> List<Sheet> {
  claim follows_rules(result, batch, deduced, caution, filed)

  :settled(settled) = deduced.verdict else return []
  found = settled.arrangement
  if deduced.needs_skip_and_repeat {
    // One mistyped pair can make a batch fit in that way, so no pair is relied on.
    return found.sheets.filter(sheet => has_ready_card(sheet, batch, found, filed))
  }

  match caution {
    // A pair with no stock number doesn't show that its sheet is in the right place.
    :trust_counts => like_sheets.find_unnamed(batch, found.sheets, batch.numbered_pairs())
    // The search has allowed for a repeat that hides a skip.
    :strict => []
  }
}

fn has_ready_card(sheet: Sheet, batch: Batch, found: Arrangement, filed: Ledger) -> Bool {
  claim result == any place in sheet.start..sheet.start + sheet.size {
    is_ready_at(place, batch, found, filed)
  }

  for place in sheet.start..sheet.start + sheet.size {
    number = batch.stock[place].number
    if not filed.has(number) and listings.of_card(number, found.cards[place]) is not none {
      return true
    }
  }

  false
}

pub spec fn follows_rules(
  on_trust: [Sheet],
  batch: Batch,
  deduced: Deduction,
  caution: Caution,
  filed: Ledger,
) -> Bool {
  :settled(settled) = deduced.verdict else return on_trust.is_empty()
  found = settled.arrangement
  if deduced.needs_skip_and_repeat {
    are_the_ready_sheets(on_trust, batch, found, filed)
  } else if caution is :trust_counts {
    on_trust == like_sheets.unnamed_among(batch, found.sheets, batch.numbered_pairs())
      and covers_like_sheets(on_trust, batch, found)
  } else {
    on_trust.is_empty()
  }
}

// The harm that trust could do is to give one sheet's pictures to two sheets' stock numbers. Any
// two like scans could be of one sheet, and either could be the wrong one. So each is on trust,
// unless a pair gives its place.
pub spec fn covers_like_sheets(on_trust: [Sheet], batch: Batch, found: Arrangement) -> Bool {
  every a in found.sheets, b in found.sheets, side: Side {
    if a.scan(side) is some(i)
        and b.scan(side) is some(j)
        and i != j
        and batch.scans(side).get(i) is some(scan)
        and batch.scans(side).get(j) is some(other)
        and sheets.is_alike(scan, other) {
      on_trust.has(a) or any pair in batch.known {
        pair.place is not none and pair.card.crop(side) is some(crop) and scan.pockets.has(crop)
      }
    }
  }
}

// The sheets on trust are just those with a ready card.
spec fn are_the_ready_sheets(
  on_trust: [Sheet],
  batch: Batch,
  found: Arrangement,
  filed: Ledger,
) -> Bool {
  every sheet in found.sheets {
    on_trust.has(sheet) == any place in sheet.start..sheet.start + sheet.size {
      is_ready_at(place, batch, found, filed)
    }
  }
}

spec fn is_ready_at(place: Int, batch: Batch, found: Arrangement, filed: Ledger) -> Bool {
  batch.stock.get(place) is some(item)
    and found.cards.get(place) is some(card)
    and card.front is not none
    and card.back is not none
    and not any each in filed.listings { each.stock == item.number }
}
