// What can be filed now, across all of a job's batches.
import ./batches { Batch }
import ./deduction { Caution, Deduction }
import ./listings { Ledger, Listing }

// `ready` are the batch's listings that haven't been filed yet.
pub data Outcome { batch: Batch, deduction: Deduction, ready: List<Listing>, filed_count: Size }

// `ledger` is what the ledger will be once the ready listings are filed.
pub data Plan { outcomes: List<Outcome>, ledger: Ledger }

// The batches have to count the ledger's cards among their known pairs.
pub fn make(batches: [Batch], filed: Ledger, caution: Caution) -> Plan {
  outcomes = batches.map(batch => outcome_of(batch, deduction.deduce(batch, caution), filed))
  var ledger = copy filed
  for outcome in outcomes {
    for listing in outcome.ready {
      if not ledger.add(listing) { panic("an arrangement uses each crop once") }
    }
  }

  Plan { outcomes, ledger }
}

fn outcome_of(batch: Batch, take deduced: Deduction, filed: Ledger) -> Outcome {
  // Nothing is filed from a batch that isn't settled.
  claim if result.deduction.verdict is not :settled(_) { result.ready.is_empty() }

  var ready = List<Listing>()
  if deduced.verdict is :settled(settled) {
    for place, item in batch.stock {
      if filed.has(item.number) { continue }
      ready.push(listings.of_card(item.number, settled.arrangement.cards[place]) else continue)
    }
  }

  filed_count = batch.stock.count(item => filed.has(item.number))
  Outcome { batch, deduction: deduced, ready, filed_count }
}

// Whether the collector has more to do before every card of the batch can be filed.
pub fn Outcome.needs_attention(self) -> Bool {
  @deduction.verdict is not :settled(_) or @ready.size + @filed_count < @batch.stock.size
}

// Whether the batch has cards ready, and a sheet that was taken on trust.
pub fn Outcome.needs_checking(self) -> Bool {
  @deduction.verdict is :settled(settled)
    and not settled.trusted.is_empty()
    and not @ready.is_empty()
}

pub fn Plan.ready(self) -> List<Listing> { @outcomes.flat_map(outcome => outcome.ready) }
