// The command line. It exits with 1 if a batch needs the collector's attention, and with 2 if the
// command couldn't be carried out.
import cli
import io
import ./deduction { Caution }
import ./folders
import ./plans { Plan }
import ./previews
import ./reports

// Pairs the scanned fronts and backs of trading cards, and files them under their stock numbers.
data Options {
  strict: Bool,  // wait for a known pair wherever a repeated sheet could hide a skipped one
  command: Command,
}

type Command =
  | preview(folder: cli.File)  // work out the pairs and show them in preview.html

Options is cli.Cli { command as "COMMAND" }

fn run(options: Options) -> Plan {
  caution: Caution = if options.strict { :strict } else { :trust_counts }
  match options.command {
    :preview(folder) => preview(io.Folder.open_to_edit(folder.path()), caution)
  }
}

fn preview(folder: io.Folder, caution: Caution) -> Plan {
  plan = folders.read_plan(folder, caution)
  folder.save(previews.file, previews.page(plan))
  io.write_stdout(reports.for_terminal(plan.outcomes))
  io.write_stdout("The pictures are in {folder.name_of(previews.file)}\n")
  plan
}

fn main() -> u8 {
  options = cli.read<Options>("cardpair") catch e { return cli.report(e) }
  plan = run(options) catch e { return io.report(2, "cardpair: {e}") }
  if plan.outcomes.any(outcome => outcome.needs_attention()) { 1 } else { 0 }
}
