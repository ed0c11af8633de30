// Says what it means for an arrangement to fit a batch, and checks one. The search only proposes
// arrangements, and none is settled on until it has passed here. So this shares no code with it.
import ./batches { Batch, Card, KnownPair, unscanned }
import ./search { Arrangement, Sheet }
import ./sheets { Flip, Pocket }

pub spec fn fits(batch: Batch, found: Arrangement) -> Bool {
  found.cards.size == batch.stock.size
    and keeps_pairs(found.cards, batch.known)
    and every sheet in found.sheets { holds_its_cards(batch, found, sheet) }
    and covers_stock(found)
}

pub fn passes(batch: Batch, found: Arrangement) -> Bool {
  claim result == fits(batch, found)

  found.cards.size == batch.stock.size
    and check_pairs(found.cards, batch.known)
    and found.sheets.all(sheet => check_sheet(batch, found, sheet))
    and check_stock(found)
}

// The known pairs

// Each known pair is one of the cards, and is at its stock number if it has one.
pub spec fn keeps_pairs(cards: [Card], known: [KnownPair]) -> Bool {
  every pair in known {
    if pair.place is some(place) { cards.get(place) == pair.card } else { cards.has(pair.card) }
  }
}

fn check_pairs(cards: [Card], known: [KnownPair]) -> Bool {
  claim result == keeps_pairs(cards, known)

  all = Set.of(cards)
  known.all(pair => {
    if pair.place is some(place) { cards.get(place) == pair.card } else { all.has(pair.card) }
  })
}

// The pockets

const pockets: [Pocket; 9] = [0, 1, 2, 3, 4, 5, 6, 7, 8]

// A card's back is in the pocket that's behind its front's.
pub spec fn card_in(batch: Batch, flip: Flip, sheet: Sheet, pocket: Pocket) -> Card {
  Card {
    front: if sheet.front is some(at) and batch.fronts.get(at) is some(scan) {
      scan.pockets[pocket]
    } else {
      none
    },
    back: if sheet.back is some(at) and batch.backs.get(at) is some(scan) {
      scan.pockets[flip.behind(pocket)]
    } else {
      none
    },
  }
}

// Each pocket is empty, or has a crop on just the sides of the sheet that were scanned. The sheet's
// part of the stock list has the cards from the filled ones, in reading order.
pub spec fn holds_its_cards(batch: Batch, found: Arrangement, sheet: Sheet) -> Bool {
  held = pockets
    .map(pocket => card_in(batch, found.turn.flip, sheet, pocket))
    .filter(card => card != unscanned)
  sheet.start + sheet.size <= found.cards.size
    and found.cards[sheet.start..sheet.start + sheet.size] == held
    and sheet.size > 0
    and every card in held {
      (card.front is none) == (sheet.front is none) and (card.back is none) == (sheet.back is none)
    }
}

fn check_sheet(batch: Batch, found: Arrangement, sheet: Sheet) -> Bool {
  claim result == holds_its_cards(batch, found, sheet)

  looked = pockets.map(pocket => look_in(batch, found.turn.flip, sheet, pocket))
  prove looked == pockets.map(pocket => card_in(batch, found.turn.flip, sheet, pocket))
  held = looked.filter(card => card != unscanned)
  0 < sheet.size <= found.cards.size - sheet.start
    and found.cards[sheet.start..sheet.start + sheet.size] == held
    and held.all(
      card => (card.front is none) == (sheet.front is none)
        and (card.back is none) == (sheet.back is none)
    )
}

fn look_in(batch: Batch, flip: Flip, sheet: Sheet, pocket: Pocket) -> Card {
  claim result == card_in(batch, flip, sheet, pocket)

  var card = unscanned
  if sheet.front is some(at) and batch.fronts.get(at) is some(scan) {
    card.front = scan.pockets[pocket]
  }

  if sheet.back is some(at) and batch.backs.get(at) is some(scan) {
    card.back = scan.pockets[flip.behind(pocket)]
  }

  card
}

// The stock list

// The sheets follow each other in the stock list, and a card that's on none has no pictures.
pub spec fn covers_stock(found: Arrangement) -> Bool {
  every j, later in found.sheets {
    later.start + later.size <= found.cards.size
      and every i in 0..j { found.sheets[i].start + found.sheets[i].size <= later.start }
  }
    and every place, card in found.cards {
      card == unscanned
        or any sheet in found.sheets { sheet.start <= place < sheet.start + sheet.size }
    }
}

fn check_stock(found: Arrangement) -> Bool {
  claim result == covers_stock(found)

  var end: Size = 0
  for sheet in found.sheets {
    if sheet.start < end or sheet.size > found.cards.size - sheet.start { return false }
    end = sheet.start + sheet.size
  }

  end = 0
  for sheet in found.sheets {
    if found.cards[end..sheet.start].any(card => card != unscanned) { return false }
    end = sheet.start + sheet.size
  }

  found.cards[end..].all(card => card == unscanned)
}
