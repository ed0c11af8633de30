const ace = Listing { stock: "S1", front: "1.jpg", back: "2.jpg" }

test "a card needs both pictures to be listed" {
  expect of_card("S1", Card { front: "1.jpg", back: "2.jpg" }) == ace
  expect of_card("S1", Card { front: "1.jpg", back: none }) is none
  expect of_card("S1", Card { front: none, back: "2.jpg" }) is none
}

test "the ledger refuses anything that's been used" {
  var ledger = Ledger()
  expect ledger.add(ace) and ledger.has("S1") and not ledger.has("S2")
  expect not ledger.add(Listing { stock: "S1", front: "3.jpg", back: "4.jpg" })
  expect not ledger.add(Listing { stock: "S2", front: "2.jpg", back: "4.jpg" })
  expect not ledger.add(Listing { stock: "S2", front: "3.jpg", back: "3.jpg" })
  expect ledger.listings == [ace]
}

fn to_csv(listings: [Listing]) -> Text {
  var file = ledger_files.read("")
  file.append(listings)
  file.to_csv()
}

test "the ledger reads back what was written" {
  listings = [ace, Listing { stock: `=Box, "2"`, front: "a/007", back: "é.png" }]
  expect read_ledger(to_csv(listings)).listings == listings
}

test "a damaged ledger is refused" {
  expect read_ledger(to_csv([ace, ace])) fails Mistake { origin: "filed.csv line 3", .. }
  expect read_ledger("stock,front,back\nS1,1.jpg,\n") fails Mistake {
    origin: "filed.csv line 2",
    ..,
  }
}
