import ./drawings { batch }

test "only the complete cards of a settled batch are ready" {
  plan = make([batch(3, "ab./.../... c../.../...", ".BA/.../...")], Ledger(), :trust_counts)
  expect plan.ready() == [
    Listing { stock: "S0", front: "a", back: "A" },
    Listing { stock: "S1", front: "b", back: "B" },
  ]
  expect plan.ledger.listings == plan.ready() and plan.outcomes[0].needs_attention()
}

test "a batch that waits has nothing ready, not even its known pair" {
  plan = make([batch(9, "abc/def/ghi", "CBA/FED/IHG", "4eE")], Ledger(), :trust_counts)
  expect plan.ready() == [] and plan.outcomes[0].needs_attention()
}

test "a filed card isn't ready again" {
  filed = listings.read_ledger("stock,front,back\nS0,a,A\n")
  plan = make([batch(2, "ab./.../...", ".BA/.../...", "0aA")], filed, :trust_counts)
  expect plan.ready() == [Listing { stock: "S1", front: "b", back: "B" }]
  expect plan.ledger.listings.size == 2 and not plan.outcomes[0].needs_attention()
}

test "if a batch needs a skip and a repeat, just its sheets with a ready card are on trust" {
  fronts = "a........ bc....... def...... g..h..... x........"
  drawn = batch(9, fronts, "..A...... .CB...... ..G..H...", "0aA 1bB 3d- 6gG 8--")
  filed = listings.read_ledger("stock,front,back\nS0,a,A\nS1,b,B\n")
  outcome = make([drawn], filed, each(Caution.all)).outcomes[0]
  expect outcome.deduction.needs_skip_and_repeat and outcome.deduction.verdict is :settled(_)
  expect outcome.sheets_on_trust.map(sheet => sheet.start) == [1, 6]
}
