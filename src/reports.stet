// Says in words what was deduced about a batch, for the terminal and the preview alike.
import printf
import ./batches { Batch, Card }
import ./deduction { Question, Settled }
import ./import_plans { Hold, Tally }
import ./lists
import ./names
import ./plans { Outcome }
import ./search { Arrangement, Sheet }
import ./sheets { Side }

pub fn headline(outcome: Outcome) -> Text {
  state = match outcome.deduction.verdict {
    :settled(_) => progress(outcome)
    :waiting(_) | :unclear_rescan(_) => "waiting for a known pair"
    :impossible(_) => "no arrangement fits"
  }

  "Batch {outcome.batch.name}: {state}"
}

fn progress(outcome: Outcome) -> Text {
  incomplete = outcome.batch.stock.size - outcome.ready.size - outcome.filed_count
  counts = [
    (outcome.filed_count, "filed"),
    (outcome.ready.size, "ready"),
    (incomplete, "missing a picture"),
  ]
  counts.filter(((count, _)) => count > 0).map(((count, state)) => "{count} {state}").join(", ")
}

pub fn notes(outcome: Outcome) -> List<Text> {
  batch = outcome.batch
  var lines: List<Text> = [count_note(batch)]
  if outcome.deduction.needs_skip_and_repeat {
    lines.push(
      "This only fits if one side has both a skipped sheet and a repeated one. Check the lists."
    )
  }

  match outcome.deduction.verdict {
    :settled(settled) => lines.append(settled_notes(batch, settled) + trust_notes(outcome))
    :waiting(question) => lines.append(miscount_notes(batch) + question_notes(batch, question))
    :unclear_rescan(crop) => {
      lines.push("{crop} may be from a rescan of a sheet whose first scan was taken out.")
      lines.push("Find its card, and add it to {lists.pairs_file} with its stock number.")
    }
    :impossible(some(pair)) =>
      lines.push("Check {pair.origin}, which contradicts the scans or an earlier pair.")
    :impossible(none) =>
      lines.push("The scans don't fit each other and the stock list, even with no known pairs.")
  }

  lines
}

fn count_note(batch: Batch) -> Text {
  stock = batch.stock.size.with_noun("stock number", "stock numbers")
  fronts = batch.crop_count(:front).with_noun("front", "fronts")
  backs = batch.crop_count(:back).with_noun("back", "backs")
  "It has {stock}, {fronts} and {backs}."
}

// The counts show a skip or a repeat before we know where it is.
fn miscount_notes(batch: Batch) -> List<Text> {
  var lines = List<Text>()
  for side in Side.all {
    count = batch.crop_count(side)
    if count < batch.stock.size {
      lines.push("There are too few {side.name}s, so a sheet was skipped.")
    }

    if count > batch.stock.size {
      lines.push("There are too many {side.name}s, so a sheet was repeated.")
    }
  }

  lines
}

fn question_notes(batch: Batch, question: Question) -> List<Text> {
  item = batch.stock[question.place]
  title = if item.title.is_empty() { "" } else { " ({item.title})" }
  guesses = question.guesses.map(card => pair_text(card)).join(", ")
  [
    "Find {item.number}{title}, and add its front and back to {lists.pairs_file}.",
    "Some that would fit: {guesses}.",
  ]
}

pub fn pair_text(card: Card) -> Text {
  "{card.front else names.no_scan} + {card.back else names.no_scan}"
}

fn settled_notes(batch: Batch, settled: Settled) -> List<Text> {
  var lines = turn_notes(settled) + skip_notes(batch, settled.arrangement)
  for side in Side.all { lines.append(repeat_notes(batch, settled.arrangement, side)) }
  lines
}

fn trust_notes(outcome: Outcome) -> List<Text> {
  if outcome.sheets_on_trust.is_empty() { return [] }
  firsts = outcome.sheets_on_trust.map(sheet => outcome.batch.stock[sheet.start].number).join(", ")
  [
    "Taken on trust: the sheets starting at {firsts}.",
    "Check those in the preview. A repeat could hide a skipped sheet there.",
  ]
}

// Leaves out whatever makes no difference, such as the order of a single sheet.
fn turn_notes(settled: Settled) -> List<Text> {
  turn = settled.arrangement.turn
  var lines = List<Text>()
  if settled.turns.all(other => other.flip == turn.flip) {
    lines.push("The sheets were turned {turn.flip.description}.")
  }

  if settled.turns.all(other => other.order == turn.order) {
    lines.push("The backs were scanned {turn.order.description}.")
  }

  lines
}

fn skip_notes(batch: Batch, arrangement: Arrangement) -> List<Text> {
  var lines = List<Text>(), next: Size = 0
  for sheet in arrangement.sheets {
    if next < sheet.start {
      lines.push("Skipped: both sides of {stock_range(batch, next, sheet.start)}.")
    }

    next = sheet.start + sheet.size
    if sheet.front is not none and sheet.back is not none { continue }
    missing = if sheet.front is none { "front" } else { "back" }
    range = stock_range(batch, sheet.start, next)
    lines.push("Skipped: the {missing} of the sheet with {range} ({scans_text(batch, sheet)}).")
  }

  if next < batch.stock.size {
    lines.push("Skipped: both sides of {stock_range(batch, next, batch.stock.size)}.")
  }

  lines
}

fn repeat_notes(batch: Batch, arrangement: Arrangement, side: Side) -> List<Text> {
  arrangement.unused_scans(batch, side)
    .map(scan => "Repeated: {side.name} scan {scan.label()}, which isn't used.")
}

fn stock_range(batch: Batch, start: Size, end: Size) -> Text {
  first = batch.stock[start].number
  if end == start + 1 { first } else { "{first} to {batch.stock[end - 1].number}" }
}

// Names a sheet's scans, as in "front scan 1, back scan 4".
pub fn scans_text(batch: Batch, sheet: Sheet) -> Text {
  Side.all
    .filter_map(side => {
      sheet.scan(side).map(index => "{side.name} scan {batch.scans(side)[index].label()}")
    })
    .join(", ")
}

// Says why nothing is filed, and what to do about it.
pub fn trust_refusal(unchecked: [Outcome]) -> Text {
  batches = unchecked.map(outcome => "batch {outcome.batch.name}").join(", ")
  needs_skip_and_repeat = unchecked.any(outcome => outcome.deduction.needs_skip_and_repeat)
  otherwise = if needs_skip_and_repeat { "correct the lists" } else { "add known pairs" }
  advice = "check the marked sheets in the preview and then use --checked, or {otherwise}"
  "sheets were taken on trust in {batches}: {advice}"
}

// Gives each batch's headline and notes, and its ready cards.
pub fn for_terminal(outcomes: [Outcome]) -> Text {
  var report = ""
  for outcome in outcomes {
    var lines = [headline(outcome)] + notes(outcome).map(note => "  {note}")
    for listing in outcome.ready {
      lines.push("    {listing.stock}: {pair_text(listing.card())}")
    }

    for line in lines { report.add("{printf.replace_control_chars(line)}\n") }
  }

  report
}

// Gives a line for each batch of an import.
pub fn for_import(tallies: [Tally]) -> Text {
  var report = ""
  for tally in tallies {
    state = match tally.hold {
      some(hold) => "held, because {hold_text(hold)}"
      none => "{tally.new_count} added, {tally.box_count - tally.new_count} not new"
    }

    report.add("{printf.replace_control_chars("Batch {tally.batch}: {state}")}\n")
  }

  report
}

fn hold_text(hold: Hold) -> Text {
  match hold.reason {
    :wrong_size => "{hold.crop} isn't the size of a card"
    :unplaced => "{hold.crop} can't be placed"
    :pocket_taken => "{hold.crop}'s pocket is taken"
  }
}
