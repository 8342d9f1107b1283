// Runs the program's commands in a scene, and checks how they end.
import server/scenarios { CommandResult, read_file, run_command, write_file }
import ./fixtures { units_outline }
import ./machine { change_count, with_buildings, write_answers }

// A whole scene, which plans these files with `units_outline` and these lines of saved answers.
pub fn expect_plan(paths: [Text], lines: Str, saved: [Text] = []) {
  with_buildings(units_outline, paths, () => {
    if not saved.is_empty() { write_answers(saved.join("\n")) }
    expect run_command("plan outline all") == CommandResult { stdout: "{lines}\n" }
  })
}

pub fn apply(replies: Str = "") {
  expect run_command("apply outline all", input: replies).exit_code == 0
}

pub fn apply_unattended() {
  expect run_command("apply --no-questions outline all").exit_code == 0
}

// Gives these replies about other buildings, and keeps just the answers for those in "all".
pub fn answer_elsewhere(paths: [Text], replies: Str) {
  for path in paths { write_file("elsewhere/{path}", path) }
  expect run_command("apply outline elsewhere", input: replies).exit_code == 0
  write_answers(read_file("elsewhere/reshape-answers.jsonl") else "")
}

// Runs an undo, after checking that its plan says the same and changes nothing.
pub fn undo_as_planned(options: Str = "") -> CommandResult {
  before = change_count()
  planned = run_command("undo --plan {options} all")
  expect change_count() == before
  done = run_command("undo {options} all")
  stdout = done.stdout.replace(" put back", " to put back").replace(" forgotten", " to forget")
  expect planned == CommandResult { ..done, stdout }
  done
}

pub fn expect_undo(exit_code: Int, lines: Str, options: Str = "") {
  expect undo_as_planned(options) == CommandResult { exit_code, stdout: "{lines}\n" }
}
