// The command line. It exits with 1 if a batch needs the collector's attention, and with 2 if the
// command couldn't be carried out.
import cli
import error
import io
import system
import ./deduction { Caution }
import ./filed_cards
import ./filing
import ./folders
import ./import_command
import ./plans { Plan }
import ./previews
import ./reports
import ./sightings
import ./staging
import ./trust

// Files are only changed in these ways, so no rename can replace a picture.
claim never uses files except [
  files.read,
  io.Folder.open_to_edit,
  io.Folder.lock,
  io.Folder.save,
  io.Folder.make_folders,
  io.Folder.rename_new,
  io.Folder.remove,
  io.Folder.sync,
  io.Folder.sync_all,
]

// Nor can a save.
claim before io.Folder.save(_, name, _, _, _) {
  name == "preview.html"
    or name == "crops.csv"
    or name == "filed.csv"
    or name == "leftovers.json"
    or name == ".filing/.previewed"
}

// Nothing outside the staging folder is removed but the preview, or a crop that `stage` has a copy
// of.
claim never uses io.Folder.remove except [
  filing.stage,
  filing.remove_outdated_preview,
  filing.remove_from_staging,
  filing.clean_up,
]

// Pictures and the collector's folders only move as one of the ledger's listings is published.
claim never uses io.Folder.rename_new except [filing.stage, filing.borrow, filing.reveal_listing]
claim never uses filing.borrow except [filing.publish]
claim never uses filing.stage except [filing.publish]
claim never uses filing.reveal_listing except [filing.publish]
claim never uses filing.publish except [filing.finish]
claim never uses filing.finish except [filing.file, filing.resume]

// Every new filing has to meet the claims on `file` and on `run`.
claim never uses filing.file except [file]
claim never uses file except [run]

// Pairs the scanned fronts and backs of trading cards, and files them under their stock numbers.
data Options {
  strict: Bool,   // wait for a known pair wherever a repeated sheet could hide a skipped one
  checked: Bool,  // file sheets that were taken on trust, once you've checked them in the preview
  command: Command,
}

type Command =
  | import(folder: cli.File)   // add the new crops in boxes.csv to crops.csv
  | preview(folder: cli.File)  // work out the pairs, and show them in preview.html
  | file(folder: cli.File)     // rename the previewed cards' crops into listing folders

Options is cli.Cli { command as "COMMAND" }

// Returns whether a batch needs the collector's attention.
fn run(options: Options) -> Bool {
  // An import saves nothing but crops.csv, and no other command saves that.
  claim before io.Folder.save(_, name, _, _, _) {
    (name == "crops.csv") == (options.command is :import(_))
  }

  // Without --checked, no card is filed from a batch that has a sheet taken on trust.
  claim before filing.file(_, plan, _) {
    options.checked or every outcome in plan.outcomes {
      outcome.sheets_on_trust.is_empty() or outcome.ready.is_empty()
    }
  }

  // Nor from one that has a sheet which may be a repeat, unless the search allowed for any faults.
  claim before filing.file(_, plan, _) {
    options.checked or options.strict or every outcome in plan.outcomes {
      if outcome.deduction.verdict is :settled(settled) and not outcome.ready.is_empty() {
        outcome.deduction.needs_skip_and_repeat
          or trust.covers_like_sheets(outcome.sheets_on_trust, outcome.batch, settled.arrangement)
      }
    }
  }

  // Nor from one that only fits with both a skip and a repeat, whatever its pairs and the options.
  claim before filing.file(_, plan, _) {
    options.checked or every outcome in plan.outcomes {
      if outcome.deduction.needs_skip_and_repeat { outcome.ready.is_empty() }
    }
  }

  caution: Caution = if options.strict { :strict } else { :trust_counts }
  :import(path) | :preview(path) | :file(path) = options.command
  folder = io.Folder.open_to_edit(path.path())
  _lock = folder.lock()
  if options.command is not :import(_) {
    filed_cards.check_none_stuck(folder, folders.read_ledger(folder))
  }

  plan = match options.command {
    :import(_) => return import_boxes(folder)
    :preview(_) => preview(folder, caution)
    :file(_) => file(folder, caution, options.checked)
  }

  plan.outcomes.any(outcome => outcome.needs_attention())
}

// Returns whether a batch is held.
fn import_boxes(folder: io.Folder) -> Bool {
  tallies = import_command.add_new_crops(folder).tallies
  io.write_stdout(reports.for_import(tallies))
  tallies.any(tally => tally.hold is not none)
}

fn preview(folder: io.Folder, caution: Caution) -> Plan {
  // A preview renames and removes nothing, and makes no folder.
  claim io.Folder.rename_new never called and io.Folder.remove never called
  claim io.Folder.make_folders never called

  // The page records the cards that it's made for.
  claim before previews.page(shown, recorded) {
    last sightings.read(ready: shown.ready()) returned seen and recorded == seen
  }

  if staging.is_unfinished(folder) {
    io.print_error("cardpair: a filing was interrupted, so run the file command to finish it")
  }

  plan = folders.read_plan(folder, caution, folders.read_leftovers(folder))
  folder.save(previews.file, previews.page(plan, sightings.read(folder, plan.ready())))
  io.write_stdout(reports.for_terminal(plan.outcomes))
  io.write_stdout("The pictures are in {folder.name_of(previews.file)}\n")
  plan
}

// Returns the plan for what's left.
fn file(folder: io.Folder, caution: Caution, is_checked: Bool) -> Plan {
  // A filing only begins if the preview recorded just the listings that it files, and just what
  // their pictures hold now, and marked every sheet that's now on trust.
  claim before filing.file(_, filed, kept) {
    last sightings.read(ready: filed.ready()) returned seen
      and kept == seen
      and last previews.read_record returned some(record)
      and record.seen == seen
      and every mark in previews.marks_for(filed) { record.marks.has(mark) }
  }

  finished_count = filing.resume(folder, folders.read_ledger(folder))
  earlier_leftovers = folders.read_leftovers(folder)
  var plan = folders.read_plan(folder, caution, earlier_leftovers)
  ready = plan.ready()
  if not ready.is_empty() {
    var refusals = List<Text>()
    seen = sightings.read(folder, ready)
    is_previewed =
      previews.read_record(folder) is some(record) and record.covers(seen, previews.marks_for(plan))
    if not is_previewed {
      refusals.push("these cards haven't been previewed: run preview, with the same options")
    }

    unchecked = plan.outcomes.filter(outcome => not is_checked and outcome.needs_checking())
    if not unchecked.is_empty() { refusals.push(reports.trust_refusal(unchecked)) }
    if not refusals.is_empty() { fail error.other(system.unquoted_line(refusals.join("; "))) }

    filing.file(folder, plan, seen)

    // The leftovers of this filing mustn't stop its own report.
    plan = folders.read_plan(folder, caution, earlier_leftovers)
  }

  io.write_stdout(reports.for_terminal(plan.outcomes))
  filed_count = finished_count + ready.size
  io.write_stdout("Filed {filed_count.with_noun("new card", "new cards")}.\n")
  plan
}

fn main() -> u8 {
  options = cli.read<Options>("cardpair") catch e { return cli.report(e) }
  needs_attention = run(options) catch e { return io.report(2, "cardpair: {e}") }
  if needs_attention { 1 } else { 0 }
}
