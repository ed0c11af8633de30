// Decides whether a batch is settled, and if not, what to ask the collector.
import ./audit
import ./batches { Batch, Card, KnownPair }
import ./like_sheets
import ./rescans
import ./search { Allowed, Arrangement }
import ./sheets { Order, Side }
import ./stacks { Faults, Turn }

// Whether to assume that a repeated sheet isn't hiding a skipped one, as long as something fits.
pub type Caution = trust_counts | strict

// A batch with an unclear rescan waits for a pair that gives this crop's stock number.
pub type Verdict =
  | settled(Settled)
  | waiting(Question)
  | unclear_rescan(crop: Text)
  | impossible(blamed: KnownPair?)

// `turns` are all the turns that give this arrangement's cards.
pub data Settled { arrangement: Arrangement, turns: List<Turn> }

// Lists each order that a side may have been scanned in.
pub fn Settled.orders(self, side: Side) -> List<Order> {
  if side is :front { [:same] } else { Set.of(@turns.map(turn => turn.order)).keys() }
}

// A card that the arrangements disagree about, and some of the things that it could be.
pub data Question { place: Size, guesses: List<Card> }

// `needs_skip_and_repeat` means that nothing fits unless one side has both, which is more often a
// sign of a mistake in the lists.
pub data Deduction { verdict: Verdict, needs_skip_and_repeat: Bool }

pub fn deduce(batch: Batch, caution: Caution) -> Deduction {
  claim if result.verdict is :settled(settled) { audit.fits(batch, settled.arrangement) }

  // The search found no other cards. Unless the counts were believed, it allowed for any faults.
  claim if result.verdict is :settled(settled) {
    if caution is :trust_counts and not result.needs_skip_and_repeat {
      every each in fitting(batch, shown_by_counts(batch)) {
        each.cards == settled.arrangement.cards
      }
    } else {
      every each in fitting(batch, any_faults) { each.cards == settled.arrangement.cards }
    }
  }

  deduced = propose(batch, caution)
  if deduced.verdict is :settled(settled) and not audit.passes(batch, settled.arrangement) {
    panic("the search only finds arrangements that fit")
  }

  deduced
}

fn propose(batch: Batch, caution: Caution) -> Deduction {
  if rescans.crop_to_identify(batch) is some(crop) {
    return Deduction { verdict: :unclear_rescan(crop), needs_skip_and_repeat: false }
  }

  likely = fitting(batch, shown_by_counts(batch))
  if caution is :trust_counts and not likely.is_empty() {
    return Deduction { verdict: judge(likely), needs_skip_and_repeat: false }
  }

  found = fitting(batch, any_faults)
  if found.is_empty() {
    return Deduction { verdict: :impossible(blame(batch)), needs_skip_and_repeat: false }
  }

  var verdict = judge(found)
  if verdict is :settled(_) { verdict = judge(found + rivals(batch, found[0])) }

  Deduction { verdict, needs_skip_and_repeat: likely.is_empty() }
}

// The search takes two like scans that pairs name for two sheets, but a pair with no stock number
// doesn't show that. Returns a few arrangements with other cards that fit once such pairs only say
// how the sheets were turned.
fn rivals(batch: Batch, found: Arrangement) -> List<Arrangement> {
  paired = Set.of(batch.known.map(pair => pair.card))
  named = found.sheets.filter(sheet => found.cards_on(sheet).any(card => paired.has(card)))
  unnumbered = like_sheets.find_unnamed(batch, named, batch.numbered_pairs())
  if unnumbered.is_empty() { return [] }

  set_aside = Set.of(unnumbered.flat_map(sheet => found.cards_on(sheet)))
  fewer = Batch { ..batch, known: batch.known.filter(pair => not set_aside.has(pair.card)) }
  stacks.all_turns()
    .filter(turn => search.pairs_line_up(batch, turn, any_faults))
    .flat_map(turn => search.extremes(fewer, turn, any_faults))
    .filter(rival => rival.cards != found.cards)
}

const any_faults = Allowed {
  fronts: Faults { skips: true, repeats: true },
  backs: Faults { skips: true, repeats: true },
}

// The claims above let a batch off trust if it was searched with this.
claim [any_faults.fronts, any_faults.backs].all(side => side.skips and side.repeats)

// Unless faults cancel out, too few crops mean skips, and too many mean repeats.
fn shown_by_counts(batch: Batch) -> Allowed {
  Allowed { fronts: faults_by_count(batch, :front), backs: faults_by_count(batch, :back) }
}

fn faults_by_count(batch: Batch, side: Side) -> Faults {
  count = batch.crop_count(side)
  Faults { skips: count < batch.stock.size, repeats: count > batch.stock.size }
}

// Returns a few of the arrangements that fit. If any two that fit differ, then two of these do.
fn fitting(batch: Batch, allowed: Allowed) -> List<Arrangement> {
  stacks.all_turns().flat_map(turn => search.extremes(batch, turn, allowed))
}

fn judge(found: [Arrangement]) -> Verdict {
  require not found.is_empty(), every each in found { each.cards.size == found[0].cards.size }

  // A batch is settled just when the arrangements that were found agree on every card.
  claim (result is :settled(_)) == every each in found { each.cards == found[0].cards }
  claim if result is :settled(settled) {
    settled.arrangement == found[0]
      and every each in found { each.cards == settled.arrangement.cards }
  }

  claim result is not :impossible(_)

  if found.any(each => each.cards != found[0].cards) { return :waiting(best_question(found)) }
  var turns = found.map(each => each.turn)
  turns.dedup()
  :settled(Settled { arrangement: found[0], turns })
}

// Asks about a card with as many different guesses as any has. Taking the middle one of those
// halves the range that a skip or a repeat could be in.
fn best_question(found: [Arrangement]) -> Question {
  questions = List.filled_by(found[0].cards.size, place => Question {
    place,
    guesses: Set.of(found.map(each => each.cards[place])).keys(),
  })

  most = questions.map(question => question.guesses.size).max() else panic("the cards differ")
  best = questions.filter(question => question.guesses.size == most)
  best[best.size / 2]
}

// Given a batch that nothing fits, finds a known pair such that something fits the pairs before it,
// but not with it as well. Returns none if the scans don't fit even with no pairs.
fn blame(batch: Batch) -> KnownPair? {
  if not fits_first_pairs(batch, 0) { return none }
  var fits: Size = 0, fits_not = batch.known.size
  while fits + 1 < fits_not {
    middle = (fits + fits_not) / 2
    if fits_first_pairs(batch, middle) { fits = middle } else { fits_not = middle }
  }

  batch.known[fits]
}

fn fits_first_pairs(batch: Batch, count: Size) -> Bool {
  fewer = Batch { ..batch, known: batch.known[..count] }
  not fitting(fewer, shown_by_counts(fewer)).is_empty() or not fitting(fewer, any_faults).is_empty()
}
