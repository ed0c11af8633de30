// Why an arrangement that fits uses each crop once.
part of audit

spec fn are_apart(cards: [Card]) -> Bool {
  every j in 0..cards.size, i in 0..j { shares_no_crop(cards[i], cards[j]) }
}

proof fn filter_keeps_apart(cards: [Card]) {
  require are_apart(cards)
  claim are_apart(cards.filter(card => card != unscanned))
}

proof fn pockets_are_apart(batch: Batch, flip: Flip, a: Sheet, p: Pocket, b: Sheet, q: Pocket) {
  require batches.has_distinct_crops(batch)
  require p != q or every side: Side { a.scan(side) is none or a.scan(side) != b.scan(side) }
  claim shares_no_crop(card_in(batch, flip, a, p), card_in(batch, flip, b, q))
}

proof fn one_sheet_is_apart(batch: Batch, found: Arrangement, sheet: Sheet) {
  require batches.has_distinct_crops(batch), holds_its_cards(batch, found, sheet)
  claim are_apart(found.cards[sheet.start..sheet.start + sheet.size])

  flip = found.turn.flip
  cards = pockets.map(pocket => card_in(batch, flip, sheet, pocket))
  filter_keeps_apart(cards)
}

proof fn comes_from_a_pocket(batch: Batch, found: Arrangement, sheet: Sheet, place: Int) {
  require holds_its_cards(batch, found, sheet), sheet.start <= place < sheet.start + sheet.size
  claim any pocket in pockets {
    found.cards[place] == card_in(batch, found.turn.flip, sheet, pocket)
  }
}

proof fn two_places_are_apart(batch: Batch, found: Arrangement, i: Int, j: Int) {
  require batches.has_distinct_crops(batch), fits(batch, found), 0 <= i < j < found.cards.size
  claim shares_no_crop(found.cards[i], found.cards[j])

  flip = found.turn.flip
  if found.sheets.find_where(sheet => sheet.start <= i < sheet.start + sheet.size) is some(m)
      and found.sheets.find_where(sheet => sheet.start <= j < sheet.start + sheet.size) is some(n) {
    a = found.sheets[m]
    b = found.sheets[n]
    if m == n {
      one_sheet_is_apart(batch, found, a)
    } else {
      comes_from_a_pocket(batch, found, a, i)
      comes_from_a_pocket(batch, found, b, j)
      prove every p in pockets, q in pockets {
        shares_no_crop(card_in(batch, flip, a, p), card_in(batch, flip, b, q))
      } by {
        pockets_are_apart(batch, flip, a, p, b, q)
      }
    }
  }
}
