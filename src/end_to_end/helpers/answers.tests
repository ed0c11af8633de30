// The answers that the tests of several subjects expect.
import server/scenarios { CommandResult, run_command }

pub fn refusal(message: Str) -> CommandResult {
  CommandResult { exit_code: 2, stderr: "cardpair: {message}\n" }
}

pub const unseen = "these cards haven't been previewed: run preview, with the same options"

pub fn trust_refusal(names: Str, otherwise: Str = "add known pairs") -> CommandResult {
  refusal(
    "sheets were taken on trust in {names}: check the marked sheets in the preview and then use --checked, or {otherwise}"
  )
}

pub fn preview_and_file() {
  expect run_command("preview job").exit_code == 0
  expect run_command("file job --checked").exit_code == 0
}
