// Acts out a collector whose batch takes several sittings. Between filings, cards are sold,
// leftovers are taken out and missed sides are scanned, and the lists always stay true.
import random
import server/scenarios { read_file, write_file }
import /src/batches { Card }
import /src/collector { Session }
import /src/sheets { Side }

// `whole` is the batch with every scan that will ever be made. `missed` are the crops that aren't
// scanned yet, and `taken_out` are the crops and stock numbers that have left the lists.
pub type Sittings {
  pub readonly folder: Text,
  rng: random.Rng,
  whole: Session,
  missed: Set<Text> = Set(),
  taken_out: Set<Text> = Set(),
}

pub fn Sittings.new(seed: Size) -> Sittings {
  var whole = collector.scan_batch(u64(seed), 2 + seed % 5, :repeats, :repeats)
  whole.prefer_rescans(u64(seed + 1000))
  var job = Sittings { folder: "job{seed}", rng: random.new(u64(seed + 2000)), whole }
  for crop in job.crops() {
    write_file("{job.folder}/crops/{crop}", crop)
    job.missed.add(crop)
  }

  job
}

fn Sittings.crops(self) -> List<Text> {
  (@whole.batch.fronts + @whole.batch.backs).flat_map(scan => scan.crops())
}

// Scans some or all of the sides that were missed, along with their repeats.
pub fn Sittings.scan_more(edit self, is_last: Bool) {
  for scan in @whole.batch.fronts + @whole.batch.backs {
    crops = scan.crops()
    if is_last or @rng.below(3) > 0 { @missed.retain(crop => not crops.has(crop.trim_suffix("+"))) }
  }
}

pub fn Sittings.identify(edit self, place: Size) { @whole.identify(place) }

// Sells some filed cards, and takes out the leftovers. It may clear the pairs that the filing saw.
pub fn Sittings.tidy_up(edit self) {
  sold_one_in = 1 + @rng.below(6)
  for place, card in @whole.truth {
    if @filed_card(place) == card and @rng.below(sold_one_in) == 0 {
      @taken_out.extend(crops_of(card) + ["S{place}"])
    }
  }

  used = @whole.truth.flat_map(card => crops_of(card))
  @taken_out.extend(@crops().filter(crop => not used.has(crop) and not @missed.has(crop)))
  if @rng.below(3) == 0 {
    @whole.batch.known = @whole.batch.known.filter(pair => {
      crops_of(pair.card).any(crop => crop.ends_with("+") and @missed.has(crop))
    })
  }
}

fn crops_of(card: Card) -> List<Text> { [card.front, card.back].filter_map(crop => crop) }

// The scans may be numbered afresh, in the same order.
pub fn Sittings.write_lists(edit self) {
  numbers = @whole.batch.stock.filter(item => not @taken_out.has(item.number))
  write_file(
    "{@folder}/stock.csv",
    "stock,batch\n{numbers.map(item => "{item.number},box\n").join("")}",
  )
  is_renumbered = @rng.below(2) == 0
  rows = Side.all.map(side => @crop_rows(side, is_renumbered))
  write_file("{@folder}/crops.csv", "crop,batch,side,scan,row,column\n{rows.join("")}")
  write_file("{@folder}/pairs.csv", "stock,front,back\n{@pair_rows()}")
}

fn Sittings.crop_rows(self, side: Side, is_renumbered: Bool) -> Text {
  var rows = "", number = 0
  for scan in @whole.batch.scans(side) {
    listed = scan.crops().filter(crop => not @missed.has(crop) and not @taken_out.has(crop))
    if not is_renumbered or not listed.is_empty() { number += 1 }
    for pocket in 0..9 {
      if scan.pockets[pocket] is some(crop) and listed.has(crop) {
        rows.add("{crop},box,{side.name},{number},{pocket / 3 + 1},{pocket % 3 + 1}\n")
      }
    }
  }

  rows
}

fn Sittings.pair_rows(self) -> Text {
  var rows = ""
  for pair in @whole.batch.known {
    crops = crops_of(pair.card)
    if crops.any(crop => @taken_out.has(crop)) { continue }
    if pair.place is none and crops.all(crop => @missed.has(crop)) { continue }
    cells = crops.map(crop => if @missed.has(crop) { Text("none") } else { Text(crop) })
    rows.add("{pair.place.map(place => "S{place}") else ""},{cells.join(",")}\n")
  }

  rows
}

fn Sittings.filed_card(self, place: Size) -> Card {
  Card {
    front: read_file("{@folder}/listings/S{place}/front"),
    back: read_file("{@folder}/listings/S{place}/back"),
  }
}

pub fn Sittings.expect_all_filed(self) {
  expect List.filled_by(@whole.truth.size, place => @filed_card(place)) == @whole.truth
}
