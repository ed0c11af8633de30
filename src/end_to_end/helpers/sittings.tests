// Acts out a collector whose batch takes several sittings. Between filings, cards are sold,
// leftovers are taken out and missed sides are scanned, and the lists always stay true.
import random
import server/scenarios { read_file }
import /src/batches { Batch, Card, KnownPair }
import /src/collector { Session }
import /src/sheets { Scan, ScanNumber, Side }
import ./job_lists { write_pictures }

// `whole` is the batch with every scan that will ever be made. `missed` are the crops that aren't
// scanned yet, and `taken_out` are the crops and stock numbers that have left the lists.
pub type Sittings {
  pub readonly folder: Text,
  rng: random.Rng,
  whole: Session,
  missed: Set<Text> = Set(),
  taken_out: Set<Text> = Set(),
}

pub fn Sittings.new(seed: Size) -> Sittings {
  var whole = collector.scan_batch(u64(seed), 2 + seed % 5, :repeats, :repeats)
  whole.prefer_rescans(u64(seed + 1000))
  var job = Sittings { folder: "job{seed}", rng: random.new(u64(seed + 2000)), whole }
  write_pictures(job.whole.batch, job.folder)
  job.missed = Set.of(job.crops())
  job
}

fn Sittings.crops(self) -> List<Text> {
  (@whole.batch.fronts + @whole.batch.backs).flat_map(scan => scan.crops())
}

// Scans some or all of the sides that were missed, along with their repeats.
pub fn Sittings.scan_more(edit self, is_last: Bool) {
  for scan in @whole.batch.fronts + @whole.batch.backs {
    crops = scan.crops()
    if is_last or @rng.below(3) > 0 { @missed.retain(crop => not crops.has(crop.trim_suffix("+"))) }
  }
}

pub fn Sittings.identify(edit self, place: Size) { @whole.identify(place) }

// Sells some filed cards, and takes out the leftovers. It may clear the pairs that the filing saw.
pub fn Sittings.tidy_up(edit self) {
  sold_one_in = 1 + @rng.below(6)
  for place, card in @whole.truth {
    if @filed_card(place) == card and @rng.below(sold_one_in) == 0 {
      @taken_out.extend(crops_of(card) + ["S{place}"])
    }
  }

  used = @whole.truth.flat_map(card => crops_of(card))
  @taken_out.extend(@crops().filter(crop => not used.has(crop) and not @missed.has(crop)))
  if @rng.below(3) == 0 {
    @whole.batch.known = @whole.batch.known.filter(pair => {
      crops_of(pair.card).any(crop => crop.ends_with("+") and @missed.has(crop))
    })
  }
}

fn crops_of(card: Card) -> List<Text> { [card.front, card.back].filter_map(crop => crop) }

// Returns what the lists now say. The scans may be numbered afresh, in the same order.
pub fn Sittings.listed(edit self) -> Batch {
  is_renumbered = @rng.below(2) == 0
  Batch {
    name: @whole.batch.name,
    stock: @whole.batch.stock.filter(item => not @taken_out.has(item.number)),
    fronts: @listed_scans(:front, is_renumbered),
    backs: @listed_scans(:back, is_renumbered),
    known: @whole.batch.known.filter_map(pair => @listed_pair(pair)),
  }
}

fn Sittings.listed_scans(self, side: Side, is_renumbered: Bool) -> List<Scan> {
  var listed = List<Scan>()
  for whole in @whole.batch.scans(side) {
    number = if is_renumbered { ScanNumber.units(1000 * (listed.size + 1)) } else { whole.number }
    var scan = Scan { number, pockets: [none; 9] }
    for pocket, crop in whole.pockets { scan.pockets[pocket] = @if_listed(crop) }
    if not scan.crops().is_empty() { listed.push(scan) }
  }

  listed
}

fn Sittings.listed_pair(self, pair: KnownPair) -> KnownPair? {
  if crops_of(pair.card).any(crop => @taken_out.has(crop)) { return none }
  card = Card { front: @if_listed(pair.card.front), back: @if_listed(pair.card.back) }
  if pair.place is none and card == batches.unscanned { none } else { KnownPair { ..pair, card } }
}

fn Sittings.if_listed(self, crop: Text?) -> Text? {
  name = try crop
  if @missed.has(name) or @taken_out.has(name) { none } else { name }
}

fn Sittings.filed_card(self, place: Size) -> Card {
  Card {
    front: read_file("{@folder}/listings/S{place}/front"),
    back: read_file("{@folder}/listings/S{place}/back"),
  }
}

pub fn Sittings.expect_all_filed(self) {
  expect List.filled_by(@whole.truth.size, place => @filed_card(place)) == @whole.truth
}
