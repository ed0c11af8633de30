// What can be filed now, across all of a job's batches.
import ./audit
import ./batches { Batch }
import ./deduction { Caution, Deduction }
import ./listings { Ledger, Listing }
import ./search { Arrangement, Sheet }
import ./trust

// `ready` are the batch's listings that haven't been filed yet. The collector has to check the
// `sheets_on_trust` before they are.
pub type Outcome {
  pub readonly batch: Batch,
  pub readonly deduction: Deduction,
  pub readonly ready: List<Listing>,
  pub readonly sheets_on_trust: List<Sheet>,
  pub readonly filed_count: Size,
}
  // Nothing is filed from a batch that isn't settled.
  claim if @deduction.verdict is not :settled(_) { @ready.is_empty() }
  claim if @deduction.verdict is :settled(settled) { audit.fits(@batch, settled.arrangement) }
  // A ready listing has the stock number of a place, and the arrangement's crops for that place.
  claim if @deduction.verdict is :settled(settled) {
    every listing in @ready {
      any place in 0..@batch.stock.size { belongs_at(listing, place, @batch, settled.arrangement) }
    }
  }
  // If a mistyped pair may be all that makes the batch fit, every ready card is on a sheet on
  // trust.
  claim if @deduction.needs_skip_and_repeat and @deduction.verdict is :settled(settled) {
    every listing in @ready {
      any sheet in @sheets_on_trust, place in sheet.start..sheet.start + sheet.size {
        belongs_at(listing, place, @batch, settled.arrangement)
      }
    }
  }

pub spec fn belongs_at(listing: Listing, place: Int, batch: Batch, found: Arrangement) -> Bool {
  batch.stock.get(place) is some(item)
    and found.cards.get(place) is some(card)
    and item.number == listing.stock
    and card.front == listing.front
    and card.back == listing.back
}

// `ledger` is what the ledger will be once the ready listings are filed.
pub type Plan { pub readonly outcomes: List<Outcome>, pub readonly ledger: Ledger }

// The batches have to count the ledger's cards among their known pairs.
pub fn make(batches: [Batch], filed: Ledger, caution: Caution) -> Plan {
  claim result.outcomes.size == batches.size
    and every at, outcome in result.outcomes { outcome.batch == batches[at] }

  claim every outcome in result.outcomes {
    trust.follows_rules(outcome.sheets_on_trust, outcome.batch, outcome.deduction, caution, filed)
  }

  // The ledger keeps what was filed, and gains just the ready listings. So by its own claims, they
  // share no crop or stock number with each other, or with a filed card.
  claim result.ledger.listings == filed.listings + result.outcomes.flat_map(each => each.ready)

  outcomes =
    batches.map(batch => outcome_of(batch, deduction.deduce(batch, caution), caution, filed))
  var ledger = copy filed
  for listing in outcomes.flat_map(outcome => outcome.ready) {
    if not ledger.add(listing) {
      panic("no crop is in two batches, or filed under another card")
    }
  }

  Plan { outcomes, ledger }
}

fn outcome_of(batch: Batch, take deduced: Deduction, caution: Caution, filed: Ledger) -> Outcome {
  proved require if deduced.verdict is :settled(settled) { audit.fits(batch, settled.arrangement) }
  claim result.batch == batch and result.deduction == old deduced
  claim trust.follows_rules(result.sheets_on_trust, batch, result.deduction, caution, filed)

  // Each card of a settled batch is ready, unless it lacks a picture or has been filed.
  claim if result.deduction.verdict is :settled(settled) {
    every place, item in batch.stock {
      if settled.arrangement.cards.get(place) is some(card)
          and card.front is some(front)
          and card.back is some(back) {
        result.ready.has(Listing { stock: item.number, front, back }) == not filed.has(item.number)
      }
    }
  }

  var ready = List<Listing>()
  if deduced.verdict is :settled(settled) {
    for place, item in batch.stock {
      if filed.has(item.number) { continue }
      ready.push(listings.of_card(item.number, settled.arrangement.cards[place]) else continue)
    }
  }

  sheets_on_trust = trust.sheets_on_trust(batch, deduced, caution, filed)
  filed_count = batch.stock.count(item => filed.has(item.number))
  Outcome { batch, deduction: deduced, ready, sheets_on_trust, filed_count }
}

// Whether the collector has more to do before every card of the batch can be filed.
pub fn Outcome.needs_attention(self) -> Bool {
  @deduction.verdict is not :settled(_) or @ready.size + @filed_count < @batch.stock.size
}

// Whether the batch has cards ready, and a sheet that was taken on trust.
pub fn Outcome.needs_checking(self) -> Bool {
  claim if @deduction.needs_skip_and_repeat { result == not @ready.is_empty() }

  not @sheets_on_trust.is_empty() and not @ready.is_empty()
}

pub fn Plan.ready(self) -> List<Listing> {
  // The claims about the preview rest on this leaving nothing out.
  claim every listing: Listing {
    result.has(listing) == any outcome in @outcomes { outcome.ready.has(listing) }
  }

  @outcomes.flat_map(outcome => outcome.ready)
}
