// The page that shows each card's two pictures before they're filed.
import bytes { Bytes }
import codec
import io
import markup
import ./batches { Batch, Card }
import ./deduction { Question, Settled }
import ./listings { Ledger }
import ./plans { Outcome, Plan }
import ./reports
import ./search { Sheet }
import ./sheets { Scan, Side }
import ./sightings { Sightings }

pub const file = "preview.html"

const style: Html = embed "style.html"

// The warning that a page puts on a sheet on trust. The sheet is known by its first card.
pub data Mark { stock: Text, front: Text?, back: Text? }

pub fn mark_of(batch: Batch, settled: Settled, sheet: Sheet) -> Mark {
  card = settled.arrangement.cards[sheet.start]
  Mark { stock: batch.stock[sheet.start].number, front: card.front, back: card.back }
}

// Lists a mark for each sheet on trust in the batches that have cards ready.
pub fn marks_for(plan: Plan) -> List<Mark> {
  claim every mark: Mark {
    result.has(mark) == any outcome in plan.outcomes {
      outcome.deduction.verdict is :settled(settled)
        and not outcome.ready.is_empty()
        and any sheet in outcome.sheets_on_trust { mark == mark_of(outcome.batch, settled, sheet) }
    }
  }

  plan.outcomes.flat_map(outcome => marks_in(outcome))
}

fn marks_in(outcome: Outcome) -> List<Mark> {
  :settled(settled) = outcome.deduction.verdict else return []
  if outcome.ready.is_empty() { return [] }
  outcome.sheets_on_trust.map(sheet => mark_of(outcome.batch, settled, sheet))
}

// What a page showed: the ready cards, what their pictures held, and its marks.
pub data Record { seen: Sightings, marks: List<Mark> }
pub Record is Bytes { is_saved = true }

// Whether the page showed just these cards, and marked at least these sheets.
pub fn Record.covers(self, seen: Sightings, marks: [Mark]) -> Bool {
  claim result == (@seen == seen and every mark in marks { @marks.has(mark) })

  marked = Set.of(@marks)
  @seen == seen and marks.all(mark => marked.has(mark))
}

// The page ends with a comment that holds its record.
pub fn page(plan: Plan, seen: Sightings) -> Text {
  claim record_in(result) == Record { seen, marks: marks_for(plan) }

  sections = plan.outcomes.map(outcome => section(outcome, plan.ledger))
  html: Html = """
    <!doctype html>
    <html lang="en"><meta charset="utf-8"><title>Card preview</title>
    {style}<body><h1>Card preview</h1>
    {sections}</body></html>

    """
  with_record(html.into_text(), Record { seen, marks: marks_for(plan) })
}

const record_end = " -->\n"

fn with_record(html: Str, record: Record) -> Text {
  claim record_in(result) == record

  proof codec.hex_digits_match_bytes(bytes.encode(record))
  "{html}<!-- {codec.hex(bytes.encode(record))}{record_end}"
}

// Returns none if the page is missing, was cut short, or is from an earlier version.
pub fn read_record(folder: io.Folder) -> Record? {
  claim if succeeds and result is some(record) {
    last io.Folder.read(_, name, _) returned saved and name == file and record_in(saved) == record
  }

  record_in(folder.read(file) catch io.Error { reason: :missing, .. } { return none })
}

fn record_in(saved: [u8]) -> Record? {
  (_, digits) = (try saved.strip_suffix(record_end)).cut_last(' ')
  bytes.try_decode<Record>(try codec.from_hex(try digits))
}

fn section(outcome: Outcome, ledger: Ledger) -> Html {
  notes = reports.notes(outcome).map(note => list_item(note))
  pictures = match outcome.deduction.verdict {
    :settled(settled) =>
      sheets_to_show(outcome, settled).map(shown => sheet_pictures(outcome.batch, settled, shown))
    :waiting(question) => [guesses(outcome.batch, question), all_scans(outcome.batch, ledger)]
    :unclear_rescan(_) | :impossible(_) => [all_scans(outcome.batch, ledger)]
  }

  kind = if outcome.needs_attention() { "attention" } else { "fine" }
  "<h2 class=\"{kind}\">{reports.headline(outcome)}</h2>\n<ul>{notes}</ul>\n{pictures}"
}

fn list_item(text: Str) -> Html { "<li>{text}</li>" }

// A sheet, and the places in the stock list of the cards that are shown on it.
data ShownSheet { sheet: Sheet, places: List<Size>, is_on_trust: Bool }

// Filed cards are left out, since their pictures have moved.
fn sheets_to_show(outcome: Outcome, settled: Settled) -> List<ShownSheet> {
  proved require outcome.deduction.verdict is :settled(same) and same == settled

  // Every ready listing is shown, and just the sheets on trust are shown as such.
  claim every listing in outcome.ready {
    any shown in result, place in shown.places {
      plans.belongs_at(listing, place, outcome.batch, settled.arrangement)
    }
  }

  claim every shown in result {
    shown.is_on_trust == outcome.sheets_on_trust.has(shown.sheet)
  }

  // A ready card has pictures, so it's on one of the sheets.
  prove every listing in outcome.ready {
    any sheet in settled.arrangement.sheets, place in sheet.start..sheet.start + sheet.size {
      plans.belongs_at(listing, place, outcome.batch, settled.arrangement)
    }
  }

  ready = Set.of(outcome.ready.map(listing => Text(listing.stock)))
  on_trust = Set.of(outcome.sheets_on_trust)
  settled.arrangement.sheets.map(sheet => ShownSheet {
    sheet,
    places: places_to_show(outcome.batch, sheet, ready),
    is_on_trust: on_trust.has(sheet),
  })
}

fn places_to_show(batch: Batch, sheet: Sheet, ready: Set<Text>) -> List<Size> {
  claim every place in sheet.start..sheet.start + sheet.size {
    if batch.stock.get(place) is some(item) and ready.has(item.number) { result.has(place) }
  }

  is_complete = sheet.front is not none and sheet.back is not none
  var places = List<Size>()
  for place in sheet.start..sheet.start + sheet.size {
    if not is_complete or ready.has(batch.stock[place].number) { places.push(place) }
  }

  places
}

fn sheet_pictures(batch: Batch, settled: Settled, shown: ShownSheet) -> Html {
  if shown.places.is_empty() { return "" }
  cards = shown.places.map(place => card_pictures(batch, place, settled.arrangement.cards[place]))
  warning: Html = if shown.is_on_trust {
    " <mark>Check that this isn't a repeat</mark>"
  } else {
    ""
  }

  "<h3>Sheet with {reports.scans_text(batch, shown.sheet)}{warning}</h3>\n<div class=\"cards\">{cards}</div>\n"
}

fn guesses(batch: Batch, question: Question) -> Html {
  cards = question.guesses.map(card => card_pictures(batch, question.place, card))
  "<h3>Is it one of these?</h3>\n<div class=\"cards\">{cards}</div>\n"
}

fn card_pictures(batch: Batch, place: Size, card: Card) -> Html {
  item = batch.stock[place]
  sides = Side.all.map(side => picture(card.crop(side), "no {side.name}"))
  "<div class=\"card\"><p><b>{item.number}</b> {item.title}</p><div class=\"pair\">{sides}</div></div>\n"
}

// Lays out each scan as it was made, so that the collector can look up a card's crops.
fn all_scans(batch: Batch, ledger: Ledger) -> Html {
  scans =
    Side.all.flat_map(side => batch.scans(side).map(scan => scan_pictures(side, scan, ledger)))
  "<div class=\"scans\">{scans}</div>\n"
}

fn scan_pictures(side: Side, scan: Scan, ledger: Ledger) -> Html {
  pockets = scan.pockets.map(crop => {
    if crop is some(name) and ledger.has_crop(name) { moved(name) } else { picture(crop, "empty") }
  })

  "<div><h3>Scan {scan.label()} of the {side.name}s</h3><div class=\"scan\">{pockets}</div></div>\n"
}

fn picture(crop: Str?, if_absent: Str) -> Html {
  name = crop else return "<figure><div class=\"blank\">{if_absent}</div></figure>"
  source = Href.append_path("./crops", name)
  "<figure><img src=\"{source}\" alt=\"{name}\" loading=\"lazy\"><figcaption>{name}</figcaption></figure>"
}

fn moved(crop: Str) -> Html {
  "<figure><div class=\"blank\">filed</div><figcaption>{crop}</figcaption></figure>"
}
